import concurrency_check
import tasks
import ./samples { Sample, payment, three_tiers }

type Step = record(List<Sample>) | close | look_up(List<Sample>)
type Steps = List<Step> where it.size <= 4

fn Step.request(self) -> Request {
  match self {
    :record(batch) => :record(Frozen.of(batch.map(Sample.payment)))
    :close => :close(three_tiers())
    :look_up(batch) => :look_up(Frozen.of(batch.map(Sample.payment)))
  }
}

// A bookkeeper that only keeps a list.
data Model { recorded: List<Sample> = [], is_closed: Bool = false }

fn Model.answer(edit self, step: Step) -> Reply {
  match step {
    :record(batch) if not @is_closed => {
      var repeats = List<PaymentKey>()
      for sample in batch {
        if @recorded.any(other => other.repeats(sample)) {
          repeats.push(PaymentKey { merchant: sample.merchant.name, id: "{sample.id}" })
        } else {
          @recorded.push(sample)
        }
      }

      :recorded(repeats)
    }
    :close if not @is_closed => {
      @is_closed = true
      var totals = Map<Account, Totals>()
      for sample in @recorded {
        edit own = totals.get_or_insert(sample.payment().account(), Totals {})
        own.payments += 1
        own.volume += sample.cents
        own.fees += sample.tier_and_fee(@recorded).1
      }

      :closed(totals)
    }
    :look_up(batch) if @is_closed =>
      :earlier_volumes(batch.map(sample => Cents(sample.earlier_cents(@recorded))))
    else => :out_of_turn
  }
}

test "workers' replies match some sequential order of their calls" (a: Steps, b: Steps, c: Steps) {
  pace = concurrency_check.Timing { gaps: [0s, 1ms] }
  with Bookkeeper = mailbox.new() {
    calls = concurrency_check.merge(
      tasks.cancel_when(
        () => tasks.map([a, b, c], steps => {
          steps.map(step => concurrency_check.call(step, pace, sent => call(sent.request())))
        }),
        serve,
      )
    )

    expect calls.all(made => made.result is not none)
    expect concurrency_check.find_violation(Model {}, calls, (edit model, made) => {
      made.result == model.answer(made.request)
    }) is none
  }
}

test "a batch that arrives later counts toward one that arrived earlier"
    with Bookkeeper = mailbox.new() {
  late: List<Payment> = [payment("2", "acme", "2027-01-20T10:00:00Z", 1)]
  early: List<Payment> = [payment("1", "acme", "2027-01-10T10:00:00Z", 5)]
  tasks.cancel_when(() => {
    expect record(Frozen.of(late)).is_empty()
    expect call(:look_up(Frozen.of(late))) is :out_of_turn
    expect record(Frozen.of(early)).is_empty()
    expect close(three_tiers()).values() == [Totals { payments: 2, volume: 600, fees: 38 }]
    expect earlier_volumes(Frozen.of(late)) == [500]
    expect call(:record(Frozen.of(early))) is :out_of_turn
  }, serve)
}
