// The one task that owns the books, and the calls that workers make to it.
//
// Each call covers a whole batch, so a worker waits for the bookkeeper twice for each file.
import time { YearMonth }
import server/mailbox
import ./books { ClosedBooks, OpenBooks, firsts_in, repeats_in }
import ./money { Cents }
import ./months { are_chosen_totals }
import ./payments { Account, Payment, PaymentKey, earlier_volume, has_no_repeats }
import ./pricing { Totals, are_totals_due }
import ./tiers { Schedule }

pub type Request = record(Frozen<List<Payment>>) | close(Schedule) | look_up(Frozen<List<Payment>>)

pub type Reply =
  | recorded(repeats: List<PaymentKey>)
  | closed(totals: Map<Account, Totals>)
  | earlier_volumes(List<Cents>)
  | out_of_turn

pub shared port Bookkeeper = mailbox.Mailbox<Request, Reply>

type Books = open(OpenBooks) | closed(ClosedBooks)

pub data Exchange { request: Request, reply: Reply }

// The books, with every call that has been answered from them.
pub type Ledger { books: Books, pub readonly history: ProofOnly<List<Exchange>> }
  // Whatever order the calls came in, the books have only payments that were sent, each once, and
  // no reply has been made untrue by a later call.
  claim has_no_repeats(@books.payments())
  claim every payment in @books.payments() {
    any exchange in @history { exchange.sends(payment) }
  }
  claim every exchange in @history { exchange.is_true_of(@books.payments()) }
  claim @books is :closed(_)
    or every exchange in @history { exchange.reply is :recorded(_) | :out_of_turn }

pub spec fn Ledger.payments(self) -> [Payment] { @books.payments() }

spec fn Books.payments(self) -> [Payment] {
  match self {
    :open(open) => open.payments.values()
    :closed(closed) => closed.payments
  }
}

pub spec fn Exchange.sends(self, payment: Payment) -> Bool {
  @request is :record(batch) and batch.value.has(payment)
}

pub spec fn Exchange.is_true_of(self, books: [Payment]) -> Bool {
  match @reply {
    :recorded(repeats) => @request is :record(batch)
      and (repeats.size > 0 or every payment in batch.value { books.has(payment) })
    :closed(totals) => @request is :close(schedule) and are_totals_due(totals, schedule, books)
    :earlier_volumes(volumes) =>
      @request is :look_up(batch) and are_earlier_volumes(volumes, batch.value, books)
    :out_of_turn => true
  }
}

pub spec fn are_earlier_volumes(volumes: [Cents], batch: [Payment], books: [Payment]) -> Bool {
  volumes.size == batch.size
    and every at, payment in batch { volumes[at] == earlier_volume(books, payment) }
}

// Answers calls until this task is canceled.
pub fn serve() {
  var ledger = Ledger { books: :open(OpenBooks()), history: proof_only([]) }
  mailbox.serve(Bookkeeper, request => ledger.answer(request))
}

fn Ledger.answer(edit self, request: Request) -> Reply {
  claim identical(@history, old @history + [Exchange { request, reply: result }])

  reply = @books.answer(request)
  @history = proof_only(@history + [Exchange { request, reply }])
  reply
}

fn Books.answer(edit self, request: Request) -> Reply {
  // No volume is given out that a later batch could still change.
  claim if old self is :open(_) { result is not :earlier_volumes(_) }
  claim if old self is :closed(_) { identical(self, old self) }

  // It refuses just a look-up while the books are open, and any other call once they're closed.
  claim (result is :out_of_turn) == ((old self is :open(_)) == (request is :look_up(_)))
  claim if result is :out_of_turn { identical(self, old self) }

  // A batch with no repeats goes into the books whole. The next claim says more, but by way of
  // `firsts_in`. This one stays so that a slip in that function can't excuse a lost payment.
  claim if old self is :open(before) and request is :record(payments) {
    self is :open(after)
      and result is :recorded(repeats)
      and (repeats.size > 0 or after.payments.values() == before.payments.values() + payments.value)
  }

  // It reports just the payments that it has seen before, and takes all the others.
  claim if old self is :open(before) and request is :record(payments) {
    seen = before.payments.values()
    self is :open(after)
      and after.payments.values() == seen + firsts_in(payments.value, seen)
      and result is :recorded(repeats)
      and repeats == repeats_in(payments.value, seen).map(payment => payment.key())
      and repeats.is_empty() == has_no_repeats(seen + payments.value)
  }

  // Closing the books loses nothing.
  claim if old self is :open(open) and request is :close(_) {
    self is :closed(closed) and closed.payments == open.payments.values()
  }

  // Closing gives the count, volume and fees of each account that has a payment, and of no other.
  claim if old self is :open(open) and request is :close(schedule) {
    result is :closed(totals) and are_totals_due(totals, schedule, open.payments.values())
  }

  claim if old self is :closed(closed) and request is :look_up(payments) {
    result is :earlier_volumes(volumes)
      and are_earlier_volumes(volumes, payments.value, closed.payments)
  }

  match request {
    :record(payments) => {
      if edit self is not :open(open) { return :out_of_turn }
      :recorded(open.record_batch(payments.value))
    }
    :close(schedule) => {
      :open(open) = self else return :out_of_turn
      closed = open.close()
      totals = closed.totals(schedule)
      self = :closed(closed)
      :closed(totals)
    }
    :look_up(payments) => {
      :closed(closed) = self else return :out_of_turn
      :earlier_volumes(payments.value.map(payment => closed.volume_before(payment)))
    }
  }
}

fn call(take request: Request) -> Reply {
  mailbox.call(Bookkeeper, request) catch _ {
    panic("the bookkeeper outlasts its callers, and nothing cancels them")
  }
}

// Enters a batch in the books. Returns the payments that were left out, as they were there already.
pub fn record(payments: Frozen<List<Payment>>) -> List<PaymentKey> {
  :recorded(repeats) = call(:record(payments)) else panic("no batch comes after the books close")
  repeats
}

// Closes the books, once every batch is recorded. Returns what each account's summary should be.
pub fn close(schedule: Schedule) -> Map<Account, Totals> {
  :closed(totals) = call(:close(schedule)) else panic("the books are only closed once")
  totals
}

// Returns the volume that cleared before each of these payments.
pub fn earlier_volumes(payments: Frozen<List<Payment>>) -> List<Cents> {
  :earlier_volumes(volumes) = call(:look_up(payments)) else panic("the books are closed first")
  volumes
}

// What a run's proof takes on trust from the mailbox: the calls that were made, and the replies
// that they got, are the ones in this ledger's history. They may be there in any order.
pub spec fn Ledger.took_the_calls(self) -> Bool {
  (every call(request) returned reply {
    any exchange in @history {
      identical(exchange.request, request) and identical(exchange.reply, reply)
    }
  })
    and every exchange in @history {
      any call(request) returned _ { identical(exchange.request, request) }
    }
}

pub spec fn was_recorded(batch: [Payment], repeats: [PaymentKey]) -> Bool {
  any call(request) returned reply {
    request is :record(sent)
      and sent.value == batch
      and reply is :recorded(found)
      and found == repeats
  }
}

// These are the totals that closing gave for the chosen month.
pub spec fn was_closed(
  schedule: Schedule,
  month: YearMonth?,
  totals: Map<Account, Totals>,
) -> Bool {
  any call(request) returned reply {
    request is :close(sent)
      and identical(sent, schedule)
      and reply is :closed(found)
      and are_chosen_totals(totals, found, month)
  }
}

pub spec fn sent_nothing() -> Bool {
  every call(request) returned _ { request is not :record(_) }
}

pub spec fn replies_hold_of(books: [Payment]) -> Bool {
  every call(request) returned reply { Exchange { request, reply }.is_true_of(books) }
}
