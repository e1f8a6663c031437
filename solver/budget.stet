// Limits work by counting steps and not time, so that an answer never depends on the machine.
// A step is about one look at one need of one option.

pub type Budget { pub readonly left: Size }

pub fn Budget.new(steps: Size) -> Budget { Budget { left: steps } }

pub fn Budget.is_spent(self) -> Bool { @left == 0 }

// Work that has begun is finished, so this may be asked for more than is left.
pub fn Budget.spend(edit self, steps: Size) { @left = max(@left - steps, 0) }

// Sets some steps aside for one stage of the work, so that it can't starve the later ones.
pub fn Budget.split_off(edit self, steps: Size) -> Budget {
  share = Budget { left: min(steps, @left) }
  @left -= share.left
  share
}

pub fn Budget.take_back(edit self, share: Budget) { @left += share.left }
