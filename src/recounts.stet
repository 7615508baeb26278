// Counts a zone's four kinds of loss a second way, as a check on its tallies when there are no
// patches to check them against. It goes loss by loss, and doesn't use the wanted cells, the
// verdict planes, the categories' bits or the tallies. Keep it that way.
import ./bands { Band }
import ./cases { Case }
import ./history { Loss, WordState }
import ./layout { SubjectCells }
import ./permits { Cover, Verdicts }

// How many cells' first losses got each verdict, or are unconfirmed.
pub data Recount {
  unpermitted: Size = 0,
  uncertain: Size = 0,
  permitted: Size = 0,
  unconfirmed: Size = 0,
}

pub fn Recount.add(edit self, other: Recount) {
  @unpermitted += other.unpermitted
  @uncertain += other.uncertain
  @permitted += other.permitted
  @unconfirmed += other.unconfirmed
}

// The cells that some permit reaches, at any date.
fn reached_by(covers: [Cover]) -> u64 {
  var reached: u64 = 0
  for cover in covers { reached |= cover.whole | cover.partial }
  reached
}

data Judged { word: Size, verdicts: Verdicts }

// Judges each first confirmed loss that a permit reaches. The results are in the order of their
// words.
fn judge_again(case: Case, losses: [Loss], covers: [List<Cover>]) -> List<Judged> {
  var judged = List<Judged>()
  for loss in losses {
    cells = loss.cells & reached_by(covers[loss.word])
    if loss.is_repeat or not loss.is_confirmed or cells == 0 { continue }
    window = case.window(loss.last_intact, loss.first_cleared)
    judged.push(Judged {
      word: loss.word,
      verdicts: permits.judge(cells, window, covers[loss.word]),
    })
  }

  judged.sort_by_int(it => it.word)
  judged
}

// Adds a band to the recount of each subject that has no patches. A lost cell that a permit reaches
// is only counted if it's among the `losses`, so one that was never dated leaves the recount short.
pub simd fn add_band(
  case: Case,
  band: Band,
  subjects: [SubjectCells],
  states: [WordState],
  losses: [Loss],
  covers: [List<Cover>],
  edit recounts: [Recount],
) {
  judged = judge_again(case, losses, covers)
  for at, edit recount in recounts {
    if subjects[at].subject.detail() is :patches { continue }
    for piece in band.pieces(subjects[at].cells) {
      WordState { confirmed_loss, unconfirmed_loss, .. } = states[piece.word]
      recount.unconfirmed += (piece.cells & unconfirmed_loss & ~confirmed_loss).count_ones()
      cells = piece.cells & confirmed_loss
      if cells == 0 { continue }
      reached = reached_by(covers[piece.word])
      recount.unpermitted += (cells & ~reached).count_ones()
      if reached == 0 { continue }
      for it in judged[judged.partition_point(it => it.word < piece.word)..] {
        if it.word != piece.word { break }
        recount.add(Recount {
          unpermitted: (cells & it.verdicts.unpermitted).count_ones(),
          uncertain: (cells & it.verdicts.uncertain).count_ones(),
          permitted: (cells & it.verdicts.permitted).count_ones(),
        })
      }
    }
  }
}
