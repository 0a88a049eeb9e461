// Finds a goat for a player, by its name or as the nearest of its kind.
part of wagon

// `key` is from `names.key`.
pub fn Wagon.goat_called(self, key: Str) -> GoatId? {
  @herd.goats.find_where(goat => names.key(goat.name) == key)
}

// Returns whom `me` leans on if they don't say: the nearest player, or else a kid.
pub fn Wagon.nearest_friend(self, me: GoatId) -> GoatId {
  @herd.ids()
      .filter(id => id != me)
      .min_by(id => (@herd.goats[id].role == :kid, @herd.steps_between(me, id)))
    else panic("a player always has a kid for company")
}

// Returns the nearest kid that isn't tucked in, or if they all are, the nearest.
pub fn Wagon.nearest_kid(self, me: GoatId) -> GoatId {
  require me < @herd.goats.size, @herd.goats[me].role == :awake
  claim never panics
  claim if @herd.is_alone(me) and @herd.goats[me].tucking is none { @herd.is_loose_kid(result) }

  @herd.kids().min_by(id => (@herd.keeper_of(id) is not none, @herd.steps_between(me, id)))
    else panic("a player always has a kid for company")
}

pub fn Wagon.nearest_shivering_kid(self, me: GoatId) -> GoatId? {
  @herd.kids()
    .filter(id => weather.warmth(@herd, id, @wind) == :shivering)
    .min_by(id => @herd.steps_between(me, id))
}
