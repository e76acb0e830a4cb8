// The header of each CSV file. The tests spell these out here, and don't take them from the code,
// so that they notice if a column changes.
pub const tiers = "from_volume,percent,fixed_fee\n"
pub const batch = "payment_id,merchant,cleared_at,amount\n"
pub const priced = "payment_id,merchant,cleared_at,amount,earlier_volume,tier,fee\n"
pub const summary = "merchant,month,payments,volume,fees\n"

pub const corrections =
  "merchant,month,payment_id,reason,old_tier,new_tier,old_fee,new_fee,difference\n"

pub const bill = "merchant,month,fees_before,added_payments,added_fees,corrections,to_bill\n"
