// Gathers the other lemmas, for the promises that don't follow at once from `annotate`'s steps.

part of tablenotes

proof fn shown_notes_keep_the_rules(
  table: Table,
  notes: [Note],
  marked: [MarkedNote],
  pages: [Page],
) {
  require table.has_sound_groups() and every note in notes { note.has_sound_letter() }
  require are_marked(table, notes, marked)
    and keep_own_letters(notes, marked)
    and follow_reading_order(table, notes, marked)
  require hold_the_table(table, pages)
  require every page in pages { shows_notes(page, marked) and explains_its_markers(page) }

  claim have_notes_in_right_places(table, notes, pages)
  claim are_in_reading_order(table, notes, pages)
  claim every page in pages {
    uses_own_letters(notes, page)
      and has_no_exponent(table, page)
      and borrows_no_symbol(table, page)
      and leaves_out_no_marker(page)
      and shows_own_groups(table, page)
  }

  prove every page in pages { covers_exactly(table, notes, page) } by {
    shown_notes_cover(table, notes, marked, page)
  }

  prove every page in pages { has_honest_headings(table, notes, page) } by {
    shown_headings_are_honest(table, notes, marked, page)
  }

  prove every page in pages { lifts_fully(table, notes, page) } by {
    shown_notes_are_lifted(table, notes, marked, page)
  }

  prove every page in pages { has_honest_groups(table, notes, page) } by {
    shown_groups_are_honest(table, notes, page)
  }

  prove every page in pages { marks_where_they_belong(table, notes, page) } by {
    shown_notes_belong(table, notes, marked, page)
  }

  prove every page in pages { uses_own_letters(notes, page) } by {
    shown_letters_are_own(notes, marked, page)
  }

  prove every page in pages { has_no_exponent(table, page) } by {
    shown_notes_are_safe(table, notes, marked, page)
  }

  prove every page in pages { borrows_no_symbol(table, page) } by {
    shown_notes_stand_out(table, notes, marked, page)
  }

  shown_notes_are_in_order(table, notes, marked, pages)
  prove every page in pages { leaves_out_no_marker(page) } by {
    marked_headings_are_drawn(table, notes, page)
  }

  prove every page in pages { shows_own_groups(table, page) } by { cut_groups_are_own(table, page) }
}
