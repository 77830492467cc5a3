// The lifters who share the rack, in turn order, and what each has of their own.
import ./advice { Target }
import ./lift_set { Plan }
import ./name { Name }
import ./slowdown { Percent }
import ./weight { Weight }

// A place in the roster. Nobody ever leaves or moves, so it always means the same lifter.
pub type Who = Size

// This is `?`, who has the sets that nobody was named for, and is outside the turn order.
pub const unnamed: Who = 0

pub data Settings {
  // Each set begins with this plan, so a load stays until it's changed.
  next: Plan = Plan {},
  stop_percent: Percent,
  target: Target,
  cap: Weight?,
}

pub data Member { name: Name?, settings: Settings }

pub type Roster {
  // What a new lifter starts with.
  pub readonly starting: Settings,
  pub readonly members: List<Member>,
}
  claim @members.size > unnamed

pub fn Roster.new(starting: Settings) -> Roster {
  Roster { starting, members: [Member { name: none, settings: starting }] }
}

// Reads a list such as "Ana:140,Ben". Returns none if a name is bad or repeated, or a
// cap is bad.
pub fn Roster.parse(list: Str, starting: Settings) -> Roster? {
  var roster = Roster.new(starting)
  for entry in list.split(',') {
    (given, cap) = entry.trim().cut(':')
    lifter = try name.parse(given)
    if roster.find(lifter) is not none { return none }

    var settings = starting
    if cap is some(text) { settings.cap = try weight.parse(text) }
    roster.members.push(Member { name: lifter, settings })
  }

  roster
}

pub fn Roster.has_names(self) -> Bool { @members.size > 1 }

// What to call a lifter. It's none until somebody has been named, since no names are shown then.
pub fn Roster.label(self, who: Who) -> Text? {
  if @has_names() { @members[who].name?.text else "?" } else { none }
}

pub fn Roster.turn_order(self) -> List<Who> { List.filled_by(@members.size - 1, i => i + 1) }

// The first lifter follows the last, and follows `?` too.
pub fn Roster.after(self, who: Who) -> Who {
  if who + 1 < @members.size { who + 1 } else if @has_names() { 1 } else { unnamed }
}

// Finds the lifter with this name. A new one joins the end of the order.
pub fn Roster.enroll(edit self, name: Name) -> Who {
  claim @members[result].name is some(known) and known.is_same(name)
  claim @starting == old @starting
  claim if (old self).find(name) is some(who) {
    result == who and @members == old @members
  } else {
    @members == old @members + [Member { name, settings: @starting }]
  }

  if @find(name) is some(who) { return who }
  @members.push(Member { name, settings: @starting })
  @members.size - 1
}

pub fn Roster.find(self, name: Name) -> Who? {
  @members.find_where(member => member.name is some(known) and known.is_same(name))
}

pub fn Roster.change(edit self, who: Who, settings: Settings) {
  require who < @members.size

  @members[who].settings = settings
}
