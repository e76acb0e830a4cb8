// The first pass reads each batch, and records it with the bookkeeper.
part of workers

// `repeats` has the payments that the bookkeeper had already seen.
type Batch { name: Text, payments: Frozen<List<Payment>>, repeats: List<PaymentKey> }

Batch is Place {
  fn label(self) -> Text { @name }
  fn has(self, key: PaymentKey) -> Bool { @payments.value.any(payment => payment.key() == key) }
}

fn record_batches(
  names: [Text],
  workers: WorkerCount,
  read_batch: concurrent fn(Str) -> Text fails Refusal,
) -> List<Batch> {
  claim if succeeds {
    result.size == names.size and every at, batch in result { batch.name == names[at] }
  }

  claim if succeeds {
    every batch in result { was_read(batch.name, batch.payments.value) }
  }

  claim if fails { had_bad_batch() }

  // The bookkeeper is sent each of these batches, and no other.
  claim if succeeds {
    every batch in result { bookkeeper.was_recorded(batch.payments.value, batch.repeats) }
  }

  claim if succeeds {
    every bookkeeper.call(request) returned _ {
      request is :record(sent) and any batch in result { batch.payments.value == sent.value }
    }
  }

  outcomes = pool.try_each(names, workers, name => record_batch(name, read(name, read_batch)))
  prove every bookkeeper.call(request) returned _ {
    any outcome in outcomes {
      outcome is :done(batch) and request is :record(sent) and batch.payments.value == sent.value
    }
  }

  pool.results(outcomes)
}

// A claim can't ask about the calls of a parameter, so each one goes through here.
fn read(name: Str, read_batch: concurrent fn(Str) -> Text fails Refusal) -> Text {
  read_batch(name)
}

fn record_batch(name: Str, text: Str) -> Batch {
  claim if succeeds {
    result.name == name
      and inputs.parse_batch(text) returns parsed
      and parsed == result.payments.value
  }

  claim if succeeds {
    bookkeeper.was_recorded(result.payments.value, result.repeats)
  }

  claim every bookkeeper.call(request) returned _ {
    succeeds and request is :record(sent) and sent.value == result.payments.value
  }

  claim if fails { is_invalid_batch(text) }

  payments = on_another_core(() => Frozen.of(inputs.parse_batch(text))) catch e { fail e.at(name) }

  Batch { name, payments, repeats: bookkeeper.record(payments) }
}

fn refuse_repeats(batches: [Batch]) {
  claim succeeds == batches.all(batch => batch.repeats.is_empty())

  places.refuse_repeats(batches.flat_map(batch => batch.repeats), batches)
}
