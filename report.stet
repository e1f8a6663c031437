// Puts answers and refusals into words, so that `"{answer}"` is a report that a person can read.

part of cover

pub Cover is Shown {
  fn text(self) -> Text {
    var lines: List<Text> = [
      if @cost == @lower_bound {
        "Cost {@cost}, which is the least possible."
      } else {
        "Cost {@cost}. No cover costs less than {@lower_bound}."
      },
    ]

    add_section(edit lines, "Chosen", @chosen)
    add_section(edit lines, "Settled before the search", @reductions)
    lines.join("\n")
  }
}

pub Revision is Shown {
  fn text(self) -> Text {
    sum = "Cost {@cost} and fees {@fees} make {@total}"
    var lines: List<Text> = [
      if @total == @lower_bound {
        "{sum}, which is the least possible."
      } else {
        "{sum}. No cover totals less than {@lower_bound}."
      },
    ]

    if @added.is_empty() and @dropped.is_empty() { lines.push("No change.") }
    if @passed_up > 0 { lines.push("Savings of {@passed_up} were passed up.") }
    add_section(edit lines, "Added", @added)
    add_section(edit lines, "Dropped", @dropped)
    add_section(edit lines, "Chosen", @chosen)
    add_section(edit lines, "Settled before the search", @reductions)
    lines.join("\n")
  }
}

fn add_section<T: Shown>(edit lines: List<Text>, title: Str, items: [T]) {
  if not items.is_empty() { lines.push("{title}:") }
  for item in items { lines.push("  {item}") }
}

pub Choice is Shown {
  fn text(self) -> Text {
    "{@name} (cost {@cost}) is needed for {@needed_for.join(", ")}"
  }
}

pub Reduction is Shown {
  fn text(self) -> Text {
    match @reason {
      :forced_by(need) => "{@option} is forced: too few other options are left for {need}"
      :not_needed => "{@option} is set aside: it meets no need that's still short"
      :outclassed_by(rivals) => "{@option} is set aside: it's outclassed by {rivals.join(", ")}"
    }
  }
}

pub Dropped is Shown {
  fn text(self) -> Text {
    match @reason {
      :gone => "{@name} is no longer offered"
      :barred => "{@name} is barred"
      :replaced(needs) => "{@name} is replaced for {needs.join(", ")}"
      :spare => "{@name} is spare"
    }
  }
}

pub Shortage is Shown {
  fn text(self) -> Text {
    "{@need} requires {@required.with_noun("option", "options")} and has {@available}"
  }
}

pub Refusal is Shown {
  fn text(self) -> Text {
    match self {
      :uncoverable(short) => "there's no cover: {short.map(shortage => "{shortage}").join("; ")}"
      :duplicate_name(name) => "more than one option is named {name}"
      :costs_too_large => "the options' costs add up to more than {Int.max_value()}"
      :unknown_barred(name) => "{name} is barred, but no option has that name"
    }
  }
}
