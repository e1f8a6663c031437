// Limits work by counting steps and not time, so that an answer never depends on the machine.
// A step is about one look at one need of one option.

// It can't be copied, and only `new` makes steps, so no step is spent twice.
pub unique type Budget { pub readonly left: Size }

pub fn Budget.new(steps: Size) -> Budget {
  claim result.left == steps

  Budget { left: steps }
}

pub fn Budget.empty() -> Budget {
  claim result.left == 0

  Budget { left: 0 }
}

pub fn Budget.is_spent(self) -> Bool { @left == 0 }

// Work that has begun is finished, so this may be asked for more than is left.
pub fn Budget.spend(edit self, steps: Size) {
  claim @left == max(old @left - steps, 0)

  @left = max(@left - steps, 0)
}

// Sets some steps aside for one stage of the work, so that it can't starve the later ones.
pub fn Budget.split_off(edit self, steps: Size) -> Budget {
  claim result.left == min(steps, old @left) and @left + result.left == old @left

  share = Budget { left: min(steps, @left) }
  @left -= share.left
  share
}

pub fn Budget.take_back(edit self, take share: Budget) {
  claim @left == old @left + old share.left

  @left += share.left
}
