// Why an invoice adds up, and why it shows nothing internal.

part of invoice

proof fn charges_join<T: Exact>(items: [T], rows_of: fn(T) -> List<Row>, cents: fn(T) -> Int) {
  require every item in items { charged(rows_of(item)) == cents(item) }
  claim charged(items.flat_map(rows_of)) == items.sum(cents)
}

pub proof fn shows_nothing_else(a: Bill, b: Bill, title: Text) {
  require look_alike(a, b)
  claim if render(a, title) returns text_a and render(b, title) returns text_b { text_a == text_b }

  fee_rows_show_nothing_else(a, b)
}

proof fn fee_rows_show_nothing_else(a: Bill, b: Bill) {
  require look_alike(a, b)
  claim if fee_rows(a) returns rows_a and fee_rows(b) returns rows_b { rows_a == rows_b }

  if fee_rows(a) returns rows_a and fee_rows(b) returns rows_b {
    previous = a.period?.previous

    // Naming the results brings in fee_rows's claims, and so has_rows_for.
    prove rows_a.size > 0 and rows_b.size > 0
    prove every at, phase in a.phases {
      identical(phase_rows(phase, previous), phase_rows(b.phases[at], previous))
    } by {
      phase_rows_show_nothing_else(phase, b.phases[at], previous)
    }

    flat_map_same(
      a.phases,
      phase => phase_rows(phase, previous),
      b.phases,
      phase => phase_rows(phase, previous),
    )
  }
}

proof fn phase_rows_show_nothing_else(a: PhaseBill, b: PhaseBill, previous: time.Date?) {
  require phases_look_alike(a, b)
  claim if phase_rows(a, previous) returns rows_a and phase_rows(b, previous) returns rows_b {
    rows_a == rows_b
  }

  if phase_rows(a, previous) returns _ and phase_rows(b, previous) returns _ {
    flat_map_same(
      a.lines,
      line => line_rows(line, previous),
      b.lines,
      line => line_rows(line, previous),
    )
  }
}

// A proof knows nothing of a call that doesn't return, so fee_rows has to say that these did.
spec fn has_rows_for(phases: [PhaseBill], previous: time.Date?) -> Bool {
  opaque

  every phase in phases { phase_rows(phase, previous) returns _ }
}
