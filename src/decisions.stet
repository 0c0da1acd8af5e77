// Whether to cut the pile before a page, and how sure that is.
import ./evidence { Sign }

// Some rules settle whether a decision needs a review, however its signs add up.
pub type Certainty = by_signs | sure | doubtful_if_joined

pub data Decision { position: Size, signs: List<Sign>, is_cut: Bool, certainty: Certainty }

// A decision is sure if its signs outweigh those against it by this much.
const sure_margin = 4

// `is_forced` says that the page can't join the document, whatever the signs.
pub fn decide(
  position: Size,
  take signs: List<Sign>,
  is_forced: Bool,
  certainty: Certainty = :by_signs,
) -> Decision {
  claim if is_forced { result.is_cut }

  is_cut = is_forced or score(signs) > 0
  Decision { position, signs, is_cut, certainty }
}

fn score(signs: [Sign]) -> Int { signs.sum(sign => sign.weight) }

pub fn Decision.is_weak(self) -> Bool {
  claim result == match @certainty {
    :sure => false
    :by_signs | :doubtful_if_joined if @is_cut => @signs.sum(sign => sign.weight) < 4
    :by_signs => @signs.sum(sign => sign.weight) > -4
    :doubtful_if_joined => true
  }

  // A cut that no sign or rule speaks for is never passed off as sure.
  claim if @is_cut and @certainty is not :sure and @signs.all(sign => sign.weight <= 0) { result }

  margin = if @is_cut { score(@signs) } else { -score(@signs) }
  match @certainty {
    :by_signs => margin < sure_margin
    :sure => false
    :doubtful_if_joined => not @is_cut or margin < sure_margin
  }
}

test "a close call is weak, whichever way it goes" {
  sure_cut = decide(2, [:first_page], is_forced: false)
  expect sure_cut.is_cut and not sure_cut.is_weak()
  weak_cut = decide(2, [:letterhead_changes], is_forced: false)
  expect weak_cut.is_cut and weak_cut.is_weak()
  tie = decide(2, [], is_forced: false)
  expect not tie.is_cut and tie.is_weak()
  sure_join = decide(2, [:no_heading], is_forced: false)
  expect not sure_join.is_cut and not sure_join.is_weak()
  expect decide(2, [:counter_follows], is_forced: true).is_weak()
}
