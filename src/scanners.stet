// Scans one band through all the surveys: dates its losses, judges them, and counts its cells.
import masks
import ./bands { Band, Files, Piece, Reader, Source, reads_match }
import ./cases { Case }
import ./categories { Category, category_count, tally_count }
import ./history { History, Loss, Needed, WordState, is_witnessed, reset, story_of }
import ./layout { Layout, PermitCells, SubjectCells, are_covers_of, are_in_words, speak_for }
import ./linker { Linkers }
import ./patches { Kind }
import ./permits { Cover, Period, Verdicts }
import ./recounts { Recount }
import ./regions { Region, Rows, Span }
import ./rules { is_plain_count, is_tallied_in, story_in }
import ./sightings { Legend, Plane, Sighted, has_cell }
import ./stories { Look }
import ./subjects { Detail }
import ./tallies { is_set }
import ./totals { Totals }

part proofs/verdicts, proofs/counting

fn wants(layout: Layout, detail: Detail) -> Bool {
  layout.subjects.any(it => it.subject.detail() == detail)
}

// All of a zone's cells in one word of a band. A word's members are a linked list.
data Member { share: u32, next: u32, cells: u64 }

const no_member = u32.max_value()

// The working space for one band, which the stripe's next band uses again. A list of words has
// one for each word of the band.
pub type Scanner {
  band: Band,
  pub readonly reader: Reader,
  seen: List<Sighted> = [],  // For each survey.
  history: History = History.new(),
  wanted: Plane = [],  // The cells whose losses have to be dated.
  covers: List<List<Cover>> = [],
  first_member: List<u32> = [],
  members: List<Member> = [],
  permitted: Plane = [],  // These two are verdicts on first confirmed losses.
  uncertain: Plane = [],
  // The wanted cells with a confirmed repeat that was unpermitted.
  unpermitted_repeats: Plane = [],
}

// Makes room for bands of up to this many rows.
pub fn Scanner.new(columns: Size, rows: Size) -> Scanner {
  claim result.reader.columns == columns

  Scanner {
    band: Band { rows: Rows { first: 0, end: 0 }, first_word: 0, words: 1 },
    reader: Reader.new(columns, rows),
  }
}

// The category that the rules give to one of the band's cells.
spec fn category_at(case: Case, band: Band, seen: [Sighted], word: Int, cell: Int) -> Category {
  opaque
  rules.category_of(case, band.row_of(word), band.column_of(word, cell), story_of(seen, word, cell))
}

// The rules put one of the band's cells in this tally.
spec fn is_tallied_at(
  case: Case,
  band: Band,
  seen: [Sighted],
  word: Int,
  cell: Int,
  tally: Int,
) -> Bool {
  opaque
  rules.is_in_tally(
    case,
    band.row_of(word),
    band.column_of(word, cell),
    story_of(seen, word, cell),
    tally,
  )
}

// Every subject's cells are in some zone, so this needn't tell one kind of subject from the other.
spec fn is_in_a_zone(subjects: [SubjectCells], band: Band, word: Int, cell: Int) -> Bool {
  any subject in subjects {
    subject.cells.has(band.row_of(word), band.column_of(word, cell))
  }
}

spec fn is_in_a_permit(permits: [PermitCells], band: Band, word: Int, cell: Int) -> Bool {
  any permit in permits {
    permit.touches(band.row_of(word), band.column_of(word, cell))
  }
}

// Every cell that's in both a zone and a permit is wanted.
spec fn wants_enough(wanted: [u64], layout: Layout, band: Band) -> Bool {
  wanted.size == band.rows.size() * band.words and every word in 0..wanted.size {
    every cell in 0..64 {
      if is_in_a_zone(layout.subjects, band, word, cell)
          and is_in_a_permit(layout.permits, band, word, cell) {
        has_bit(wanted[word], cell)
      }
    }
  }
}

// A loss has to be dated if it will be in a patch, or if a permit may have covered it.
fn Scanner.start(edit self, band: Band, layout: Layout) {
  claim @band == band and wants_enough(@wanted, layout, band)
  claim if wants(layout, :patches) {
    every word in 0..@wanted.size {
      every cell in 0..64 {
        has_bit(@wanted[word], cell) == is_in_a_zone(layout.subjects, band, word, cell)
      }
    }
  }

  @band = band
  reset(edit @wanted, band.size(), 0)
  detail: Detail = if wants(layout, :patches) { :patches } else { :totals }
  match detail {
    :totals => for at, permit in layout.permits {
      // Just the earlier permits' cells are wanted so far.
      invariant every word in 0..@wanted.size {
        every cell in 0..64 {
          has_bit(@wanted[word], cell) == is_in_a_permit(layout.permits[..at], band, word, cell)
        }
      }

      band.paint(permit.centres, edit @wanted)
      band.paint(permit.cut, edit @wanted)
    }
    :patches => for at, subject in layout.subjects {
      invariant every word in 0..@wanted.size {
        every cell in 0..64 {
          has_bit(@wanted[word], cell) == is_in_a_zone(layout.subjects[..at], band, word, cell)
        }
      }

      band.paint(subject.cells, edit @wanted)
    }
  }
}

// Finds the zones of the lost cells.
fn Scanner.add_members(edit self, share: Size, zone: Region) {
  for piece in @band.pieces(zone) {
    Piece { word, cells } = piece
    if cells & @history.any_loss[word] == 0 { continue }
    next = @first_member[word]
    if next != no_member and @members[next].share == share {
      @members[next].cells |= cells
    } else {
      @first_member[word] = u32(@members.size)
      @members.push(Member { share: u32(share), next, cells })
    }
  }
}

// Finds the permits of the lost cells, and their zones if they're to be in patches.
fn Scanner.locate_losses(edit self, case: Case, layout: Layout) {
  proved require layout.has_permits_of(case) and layout.stripe.has_all(@band.rows)
  proved require @history.any_loss.size == @band.size()
  claim are_covers_of(@covers, case, @band, @history.any_loss)

  layout.find_covers(proof_only(case), @band, @history.any_loss, edit @covers)
  reset(edit @first_member, @band.size(), no_member)
  @members.clear()
  for share, it in layout.subjects {
    if it.subject.detail() is :patches { @add_members(share, it.cells) }
  }
}

// Adding the lowest set bit carries through its run, and so clears it.
fn lowest_run(bits: u64) -> u64 { bits & ~(bits +% (bits & (0 -% bits))) }

expect lowest_run(0b1101_1100) == 0b0001_1100
expect lowest_run(u64.max_value()) == u64.max_value()

spec fn verdict_on(case: Case, band: Band, loss: Loss, cell: Int) -> Category {
  if not loss.is_confirmed { return :unconfirmed }
  rules.verdict(
    case,
    band.row_of(loss.word),
    band.column_of(loss.word, cell),
    loss.last_intact,
    loss.first_cleared,
  )
}

// These are the cells of the loss on which the rules give this verdict.
spec fn have_verdict(cells: u64, category: Category, case: Case, band: Band, loss: Loss) -> Bool {
  every cell in 0..64 {
    has_bit(cells, cell)
      == (has_bit(loss.cells, cell) and verdict_on(case, band, loss, cell) == category)
  }
}

// Gives each zone its unbroken runs of the cells. A run stops at the end of a word.
inline fn Scanner.link(
  self,
  case: ProofOnly<Case>,
  loss: Loss,
  category: Category,
  cells: u64,
  edit linkers: [Linkers],
  permits_of: fn(u64) -> List<Size>,
) {
  // No cell goes into a patch under the wrong verdict, whether or not it went before the judge.
  proved require have_verdict(cells, category, case, @band, loss)

  Loss { last_intact, first_cleared, is_repeat, .. } = loss
  kind = Kind { first_cleared, last_intact, is_repeat, category }
  (row, left) = @band.first_cell(loss.word)
  var next = @first_member[loss.word]
  while next != no_member {
    member = @members[next]
    next = member.next
    var rest = cells & member.cells
    if rest == 0 { continue }
    edit linker = linkers[member.share].of(kind)
    while rest != 0 {
      run = lowest_run(rest)
      rest &= ~run
      start = left + masks.first_set_bit(run)
      regrown = (run & loss.regrown).count_ones()
      linker.add(Span { row, start, end: start + run.count_ones() }, regrown, permits_of(run))
    }
  }
}

// The permits that covered any of these cells, on any day of the window.
inline fn permits_on(cells: u64, window: Period, covers: [Cover]) -> List<Size> {
  covers.filter_map(cover => if cover.touched(window) & cells != 0 { cover.permit } else { none })
}

// An unconfirmed loss gets no verdict, but its patch still names its permits.
fn Scanner.link_unconfirmed(self, case: Case, loss: Loss, edit linkers: [Linkers]) {
  proved require not loss.is_confirmed

  (covers, window) = (@covers[loss.word], case.window(loss.last_intact, loss.first_cleared))
  @link(
    proof_only(case),
    loss,
    :unconfirmed,
    loss.cells,
    edit linkers,
    run => permits_on(run, window, covers),
  )
}

fn Scanner.judge(self, case: Case, loss: Loss, edit linkers: [Linkers]) -> Verdicts {
  proved require loss.is_confirmed
  proved require loss.word < @covers.size and speak_for_loss(@covers[loss.word], case, @band, loss)
  claim are_verdicts_on(result, case, @band, loss)

  (covers, window) = (@covers[loss.word], case.window(loss.last_intact, loss.first_cleared))
  verdicts = permits.judge(loss.cells, window, covers)
  proof judge_follows_the_rules(covers, case, @band, loss, window, verdicts)
  for (category, cells) in [
    (Category.unpermitted, verdicts.unpermitted),
    (Category.uncertain, verdicts.uncertain),
    (Category.permitted, verdicts.permitted),
  ] {
    if cells == 0 { continue }
    @link(
      proof_only(case),
      loss,
      category,
      cells,
      edit linkers,
      run => permits_on(run, window, covers),
    )
  }

  verdicts
}

// The plane has just the category's cells, of those that are in a zone.
spec fn Scanner.marks(self, plane: [u64], category: Category, case: Case, layout: Layout) -> Bool {
  plane.size == @history.any_loss.size and every word in 0..plane.size {
    every cell in 0..64 {
      if is_in_a_zone(layout.subjects, @band, word, cell) {
        has_bit(plane[word], cell)
          == (category_at(case, @band, @history.seen, word, cell) == category)
      }
    }
  }
}

// The plane is right about the repeats of each permitted or uncertain cell that's in a zone.
spec fn Scanner.marks_repeats(self, case: Case, layout: Layout) -> Bool {
  @unpermitted_repeats.size == @history.any_loss.size and every word in 0..@history.any_loss.size {
    every cell in 0..64 {
      if is_in_a_zone(layout.subjects, @band, word, cell)
          and category_at(case, @band, @history.seen, word, cell) is :permitted | :uncertain {
        has_bit(@unpermitted_repeats[word], cell) == rules.has_unpermitted_repeat(
          case,
          @band.row_of(word),
          @band.column_of(word, cell),
          story_of(@history.seen, word, cell),
        )
      }
    }
  }
}

// Most losses are nowhere near a permit.
simd fn Scanner.judge_losses(
  edit self,
  case: Case,
  layout: ProofOnly<Layout>,
  edit linkers: [Linkers],
) {
  proved require layout.has_permits_of(case) and layout.stripe.has_all(@band.rows)
  proved require wants_enough(@history.wanted, layout, @band)
  proved require @history.needed == case.confirm_sightings
  proved require are_covers_of(@covers, case, @band, @history.any_loss)

  // Every permitted or uncertain cell is marked, so those that are left are unpermitted.
  claim @marks(@permitted, :permitted, case, layout)
    and @marks(@uncertain, :uncertain, case, layout)
  claim @marks_repeats(case, layout)

  reset(edit @permitted, @band.size(), 0)
  reset(edit @uncertain, @band.size(), 0)
  reset(edit @unpermitted_repeats, @band.size(), 0)
  for at, loss in @history.losses {
    // Each plane has just the cells that the earlier losses gave it.
    invariant marks_so_far(@permitted, :permitted, false, case, @band, @history.losses[..at])
    invariant marks_so_far(@uncertain, :uncertain, false, case, @band, @history.losses[..at])
    invariant marks_so_far(
      @unpermitted_repeats,
      :unpermitted,
      true,
      case,
      @band,
      @history.losses[..at],
    )

    if not loss.is_confirmed {
      @link_unconfirmed(case, loss, edit linkers)
      continue
    }

    proof loss_has_covers(@covers, case, @band, @history, loss)
    if @covers[loss.word].is_empty() {
      proof uncovered_loss_is_unpermitted(case, @band, loss)
      @link(proof_only(case), loss, :unpermitted, loss.cells, edit linkers, _ => [])
      if loss.is_repeat { @unpermitted_repeats[loss.word] |= loss.cells }
      continue
    }

    verdicts = @judge(case, loss, edit linkers)
    if loss.is_repeat {
      @unpermitted_repeats[loss.word] |= verdicts.unpermitted
    } else {
      @uncertain[loss.word] |= verdicts.uncertain
      @permitted[loss.word] |= verdicts.permitted
    }
  }

  proof all_are_marked(@permitted, :permitted, case, layout, @band, @history)
  proof all_are_marked(@uncertain, :uncertain, case, layout, @band, @history)
  proof all_repeats_are_marked(@unpermitted_repeats, case, layout, @band, @history)
}

// Each of these words of the row has each zone's cells in their own tallies, and in no other.
spec fn Scanner.has_row(
  self,
  bits: [Plane],
  row: Int,
  words: Int,
  case: Case,
  layout: Layout,
) -> Bool {
  bits.size == tally_count and every at in 0..words {
    word = @band.word_of(row, 64 * @band.first_word) + at
    every cell in 0..64 {
      every tally in 0..tally_count {
        if is_in_a_zone(layout.subjects, @band, word, cell) {
          has_cell(bits[tally], @band.first_word + at, cell)
            == is_tallied_at(case, @band, @history.seen, word, cell, tally)
        }
      }
    }
  }
}

spec fn Scanner.is_judged(self, case: Case, layout: Layout) -> Bool {
  @history.any_loss.size == @band.rows.size() * @band.words
    and @history.needed == case.confirm_sightings
    and @marks(@permitted, :permitted, case, layout)
    and @marks(@uncertain, :uncertain, case, layout)
    and @marks_repeats(case, layout)
}

// Each tally's plane has its new word, and is otherwise as it was.
spec fn is_put(words: [u64; tally_count], place: Int, before: [Plane], bits: [Plane]) -> Bool {
  before.size == tally_count and bits.size == tally_count and every tally in 0..tally_count {
    0 <= place < before[tally].size
      and bits[tally] == before[tally].with_item_at(place, words[tally])
  }
}

inline fn put_word(words: [u64; tally_count], place: Size, edit bits: [Plane]) {
  require bits.size == tally_count
  claim is_put(words, place, old bits, bits)

  for next, cells in words { bits[next][place] = cells }
}

// Fills `bits` with each tally's cells in one whole row.
simd fn Scanner.categorise(
  self,
  case: ProofOnly<Case>,
  layout: ProofOnly<Layout>,
  row: Size,
  edit bits: [Plane],
) {
  require bits.size == tally_count
  proved require @band.rows.first <= row < @band.rows.end and @is_judged(case, layout)
  claim @has_row(bits, row, @band.words, case, layout)

  first = @band.word_at(row, @band.first_word)
  for at in 0..@band.words {
    invariant @has_row(bits, row, at, case, layout)

    state = @history.states[first + at]
    (uncertain, permitted) = (@uncertain[first + at], @permitted[first + at])
    verdicts = Verdicts {
      unpermitted: state.confirmed_loss & ~(uncertain | permitted),
      uncertain,
      permitted,
    }

    words = categories.categorise(state, verdicts, @unpermitted_repeats[first + at])
    prove every cell in 0..64 {
      if is_in_a_zone(layout.subjects, @band, first + at, cell) {
        @are_tallies_of(words, case, first + at, cell)
      }
    } by {
      cell_is_tallied(self, case, layout, first + at, verdicts, cell)
    }

    put_word(words, @band.first_word + at, edit bits)
  }
}

// The totals have gained the region's cells in the band's rows above `end`.
spec fn Scanner.has_added(
  self,
  before: Totals,
  totals: Totals,
  region: Region,
  end: Int,
  case: Case,
) -> Bool {
  every tally in 0..tally_count {
    every row: Int {
      every column: Int {
        totals.times(tally, row, column)
          == before.times(tally, row, column) + Int(
            @band.rows.first <= row < end
              and region.has(row, column)
              and is_tallied_at(
                case,
                @band,
                @history.seen,
                @band.word_of(row, column),
                column % 64,
                tally,
              )
          )
      }
    }
  }
}

fn Scanner.tally(self, case: ProofOnly<Case>, layout: Layout, edit totals: [Totals]) {
  proved require @is_judged(case, layout) and totals.size == layout.subjects.size
  proved require are_in_words(
    layout.subjects,
    @band.rows,
    @band.first_word,
    @band.first_word + @band.words,
  )
  claim every at, subject in layout.subjects {
    @has_added((old totals)[at], totals[at], subject.cells, @band.rows.end, case)
  }

  var bits = List.filled(tally_count, List.filled(@band.first_word + @band.words, u64(0)))
  for row in @band.rows.first..@band.rows.end {
    @categorise(case, proof_only(layout), row, edit bits)
    for next, subject in layout.subjects {
      invariant every at, it in layout.subjects {
        @has_added((old totals)[at], totals[at], it.cells, row + Int(at < next), case)
      }

      spans = subject.cells.in_rows(Rows { first: row, end: row + 1 })
      spec before = totals[next]
      totals[next].add_spans(spans, bits)
      proof row_is_added(
        self,
        case,
        layout,
        next,
        row,
        spans,
        bits,
        (old totals)[next],
        before,
        totals[next],
      )
    }
  }
}

// Reads a band of each survey, and follows its cells through them.
fn Scanner.follow<E>(
  edit self,
  legends: [Legend],
  needed: Needed,
  read: fn(Source, Size, edit [u8]) fails E,
) {
  proved require @wanted.size == @band.size()
  claim @reader.columns == old @reader.columns
  claim if succeeds { @history.wanted == old @wanted and @history.needed == needed }
  claim every files: Files {
    if succeeds and reads_match(files) {
      were_read(@history.seen, @band, @reader.columns, files, legends)
    }
  }

  @seen.grow_to(legends.size, Sighted {})
  for survey, legend in legends {
    // The earlier surveys' planes have just what their files hold.
    invariant every files: Files {
      if reads_match(files) {
        were_read(@seen[..survey], @band, @reader.columns, files, legends[..survey])
      }
    }

    @reader.sight(@band, survey, legend, read, edit @seen[survey])
  }

  @history.follow(@seen[..legends.size], needed, @wanted)
}

pub spec fn are_plain_counts(
  totals: [Totals],
  layout: Layout,
  end: Int,
  case: Case,
  legends: [Legend],
  files: Files,
) -> Bool {
  opaque
  totals.size == layout.subjects.size and every at, it in layout.subjects {
    is_plain_count(totals[at], it.subject, layout.stripe.first, end, case, legends, files)
  }
}

// Adds a band to each subject's totals, and to its second count or its linkers.
pub fn Scanner.scan<E>(
  edit self,
  case: Case,
  layout: Layout,
  legends: [Legend],
  band: Band,
  read: fn(Source, Size, edit [u8]) fails E,
  edit totals: [Totals],
  edit second_counts: [Recount],
  edit linkers: [Linkers],
) {
  proved require layout.has_permits_of(case) and layout.stripe.has_all(band.rows)
  proved require layout.has_subjects_of(case)
  proved require are_in_words(
    layout.subjects,
    band.rows,
    band.first_word,
    band.first_word + band.words,
  )
  proved require totals.size == layout.subjects.size and @reader.columns == case.grid.columns
  claim @reader.columns == case.grid.columns
  claim every files: Files {
    if succeeds
        and reads_match(files)
        and are_plain_counts(old totals, layout, band.rows.first, case, legends, files) {
      are_plain_counts(totals, layout, band.rows.end, case, legends, files)
    }
  }

  @start(band, layout)
  @follow(legends, case.confirm_sightings, read)
  @locate_losses(case, layout)
  @judge_losses(case, proof_only(layout), edit linkers)
  @tally(proof_only(case), layout, edit totals)
  if wants(layout, :totals) {
    recounts.add_band(
      case,
      band,
      layout.subjects,
      @history.states,
      @history.losses,
      @covers,
      edit second_counts,
    )
  }

  prove every files: Files {
    if reads_match(files)
        and are_plain_counts(old totals, layout, band.rows.first, case, legends, files) {
      are_plain_counts(totals, layout, band.rows.end, case, legends, files)
    }
  } by {
    band_is_added(self, case, layout, legends, files, old totals, totals)
  }
}
