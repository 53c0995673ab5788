// One thing that was watched, and when it was at risk of ending.

must not panic

// An ending names its kind, such as "canceled". An item is withdrawn if it was still going when it
// was last seen, whether it was lost from view or is going to this day.
pub type Outcome = ended(Text) | withdrawn

// Times are ages: whole numbers of any one unit, counted from the start of the item's own life. An
// entry after 0 is late, and says that the item would never have been seen if it had ended by then.
pub type Item { pub readonly entry: Int, pub readonly exit: Int, pub readonly outcome: Outcome }
  where 0 <= entry <= exit and (entry == 0 or entry < exit)

pub type InvalidItem = negative_time | exit_before_entry | exit_at_late_entry

InvalidItem is Shown {
  fn text(self) -> Text {
    match self {
      :negative_time => "an item's times can't be negative"
      :exit_before_entry => "an item can't exit before it enters"
      :exit_at_late_entry => "an item that enters late has to exit after it enters"
    }
  }
}

pub fn Item.new(entry: Int, exit: Int, take outcome: Outcome) -> Item fails InvalidItem {
  claim succeeds == (0 <= entry < exit or (entry == 0 and exit == 0))
  claim if succeeds {
    result.entry == entry and result.exit == exit and result.outcome == old outcome
  }

  if entry < 0 or exit < 0 { fail :negative_time }
  if exit < entry { fail :exit_before_entry }

  // It would never be at risk, so its ending would be one that nobody was at risk of.
  if entry > 0 and exit == entry { fail :exit_at_late_entry }

  Item { entry, exit, outcome }
}

// Whether an ending of this item at the given time would have been seen.
pub fn Item.is_at_risk(self, time: Int) -> Bool {
  // However an item exits, it still counts at that time, and never afterward.
  claim if time >= @exit { result == (time == @exit) }

  // Before then, it counts from 0, or from just after a late entry.
  claim if time < @exit { result == (time > @entry or (time == 0 and @entry == 0)) }

  has_entered = if @entry == 0 { time >= 0 } else { time > @entry }
  has_entered and time <= @exit
}

// Returns the item with any other kind of ending turned into a withdrawal.
internal fn Item.counting_only(self, kind: Str) -> Item {
  if @outcome is :ended(own) and own == kind { self } else { Item { ..self, outcome: :withdrawn } }
}
