// What's known of the settings that a search didn't choose.

pub type Verdict =
  | best_possible     // None has a smaller worst miss, or the same one and a smaller worst error.
  | least_miss        // None has a smaller worst miss, but the effort ran out on the worst error.
  | unsettled         // Nothing has been ruled out.
  | bands_do_not_add  // One of the C module's responses wasn't what the search had worked out.

pub fn Verdict.has_least_miss(self) -> Bool { self is :best_possible | :least_miss }
pub fn Verdict.bands_add(self) -> Bool { self is not :bands_do_not_add }

// The verdict on the better of two searches' settings. Whatever either search ruled out can't beat
// that setting, so the stronger verdict holds. But both went by the same table of gains, and
// neither can be trusted once one of them has seen it to be wrong.
pub table combined(first: Verdict, second: Verdict) -> Verdict {
  :bands_do_not_add | _                 => :bands_do_not_add
  _                 | :bands_do_not_add => :bands_do_not_add
  :best_possible    | _                 => :best_possible
  _                 | :best_possible    => :best_possible
  :least_miss       | _                 => :least_miss
  _                 | :least_miss       => :least_miss
  :unsettled        | :unsettled        => :unsettled
}

test combined {
  :unsettled, :best_possible        => :best_possible
  :least_miss, :unsettled           => :least_miss
  :unsettled, :least_miss           => :least_miss
  :bands_do_not_add, :best_possible => :bands_do_not_add
  :least_miss, :bands_do_not_add    => :bands_do_not_add
}
