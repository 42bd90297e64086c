// Why an invoice adds up, and why it shows nothing internal.

part of invoice

proof fn charges_join<T: Exact>(items: [T], rows_of: fn(T) -> List<Row>, cents: fn(T) -> Int) {
  require every item in items { charged(rows_of(item)) == cents(item) }
  claim charged(items.flat_map(rows_of)) == items.sum(cents)
}

pub proof fn shows_nothing_else(a: Bill, b: Bill) {
  require look_alike(a, b)
  claim if render(a) returns text_a and render(b) returns text_b { text_a == text_b }

  fee_rows_show_nothing_else(a, b)
}

proof fn fee_rows_show_nothing_else(a: Bill, b: Bill) {
  require look_alike(a, b)
  claim if fee_rows(a) returns rows_a and fee_rows(b) returns rows_b { rows_a == rows_b }

  if fee_rows(a) returns rows_a and fee_rows(b) returns rows_b {
    // Naming the results brings in fee_rows's claims, and so has_rows_for.
    prove rows_a.size > 0 and rows_b.size > 0
    prove every at, phase in a.phases {
      identical(phase_rows(phase), phase_rows(b.phases[at]))
    } by {
      phase_rows_show_nothing_else(phase, b.phases[at])
    }

    flat_map_same(a.phases, phase_rows, b.phases, phase_rows)
  }
}

proof fn phase_rows_show_nothing_else(a: PhaseBill, b: PhaseBill) {
  require phases_look_alike(a, b)
  claim if phase_rows(a) returns rows_a and phase_rows(b) returns rows_b { rows_a == rows_b }

  if phase_rows(a) returns _ and phase_rows(b) returns _ {
    flat_map_same(a.lines, line_rows, b.lines, line_rows)
  }
}

// A proof knows nothing of a call that doesn't return, so fee_rows has to say that these did.
spec fn has_rows_for(phases: [PhaseBill]) -> Bool {
  opaque

  every phase in phases { phase_rows(phase) returns _ }
}
