import ./payments { Payment }
import ./samples { payment }

fn at_base_tier(payment: Payment, fee: u16) -> Priced {
  Priced { payment, earlier_volume: 0, tier: 0, fee }
}

test "a priced file has times in UTC, and tiers counted from 1" {
  sale = payment("007", "Acme, Inc.", "2027-01-05T11:00:00.25+01:00", 12.5)
  expect priced_file([Priced { payment: sale, earlier_volume: 100_005, tier: 1, fee: 31 }]) == """
    payment_id,merchant,cleared_at,amount,earlier_volume,tier,fee
    007,"Acme, Inc.",2027-01-05T10:00:00.25Z,12.50,1000.05,2,0.31

    """
}

test "the summary is sorted by merchant, and then by month" {
  var summary = Summary()
  summary.add(at_base_tier(payment("1", "bolt", "2026-11-05T10:00:00Z", 1), 3))
  summary.add(at_base_tier(payment("2", "acme", "2027-01-05T10:00:00Z", 2), 6))
  summary.add(at_base_tier(payment("3", "acme", "2026-12-05T10:00:00Z", 4), 12))
  summary.add(at_base_tier(payment("4", "acme", "2027-01-06T10:00:00Z", 8), 24))
  expect summary_file(summary) == """
    merchant,month,payments,volume,fees
    acme,2026-12,1,4.00,0.12
    acme,2027-01,2,10.00,0.30
    bolt,2026-11,1,1.00,0.03

    """
}
