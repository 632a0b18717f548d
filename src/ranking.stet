// Puts the graphics in the order in which they get their pick of the quota, for a plan that's made
// at `start`.
import ./forecaster { Forecaster }
import ./graphic { Graphic }
import ./state { State }
import ./story { Rank, Story }
import ./traffic { Forecast }
import ./values { Cost }

// It has all that a plan needs of one graphic's rows, since reading a large table twice is slow.
// `current`, `best` and `minimum` are positions in `costs`.
pub data Ranked {
  rank: Rank,
  graphic: Text,
  costs: List<Cost>,
  current: Size,
  best: Size,
  minimum: Size,
  story_id: Text,
  story: Story,
  forecast: Forecast,
} where best <= minimum < costs.size

// The most important comes first.
pub fn in_order(state: State, forecaster: Forecaster, start: Moment) -> List<Ranked> {
  claim is_permutation(result.map(entry => entry.graphic), graphic_ids(state))
  claim every entry in result { entry.matches_rows(state, forecaster, start) }
  claim every later in 0..result.size {
    every earlier in 0..later {
      goes_before(state, result[earlier].graphic, result[later].graphic, start)
    }
  } by {
    sorts_by_the_rule(state, result[earlier], result[later], start)
  }

  var ranked = in_id_order(state, forecaster, start)
  ranked.sort_by(entry => entry.rank)  // Ties stay in order of id.
  ranked
}

fn in_id_order(state: State, forecaster: Forecaster, start: Moment) -> List<Ranked> {
  claim result.map(entry => entry.graphic) == graphic_ids(state)
  claim every entry in result { entry.matches_rows(state, forecaster, start) }

  var ranked = List<Ranked>()
  for done, id in state.graphics.all().keys() {
    invariant ranked.map(entry => entry.graphic) == graphic_ids(state)[..done]

    entry = state.graphics.read(id, graphic => Ranked(state, id, graphic, forecaster, start))
    ranked.push(entry else panic("it was just listed"))
  }

  ranked
}

fn Ranked.new(
  state: State,
  id: Text,
  graphic: Graphic,
  forecaster: Forecaster,
  start: Moment,
) -> Ranked {
  story = state.stories.get(graphic.story) else panic("a graphic's story exists")
  Ranked {
    rank: story.rank(start),
    graphic: id,
    costs: graphic.versions.map(version => version.cost),
    current: graphic.current,
    best: if story.is_archived_at(start) { graphic.minimum } else { graphic.best_allowed(start) },
    minimum: graphic.minimum,
    story_id: graphic.story,
    story,
    forecast: forecaster.forecast(state, id, story),
  }
}

// The rest of this file defines the terms that the claims use, and then a lemma.

pub spec fn graphic_ids(state: State) -> [Text] { state.graphics.entries().map(entry => entry.0) }

pub spec fn story_of(state: State, id: Text) -> Story? {
  state.stories.row((try state.graphics.row(id)).story)
}

// The first graphic's story outranks the other's, or they rank equally and its id is lower.
pub spec fn goes_before(state: State, id: Text, other_id: Text, start: Moment) -> Bool {
  one = story_of(state, id) else return false
  other = story_of(state, other_id) else return false
  one.outranks(other, start) or (not other.outranks(one, start) and id < other_id)
}

pub spec fn is_archived(state: State, graphic: Graphic, start: Moment) -> Bool {
  state.stories.row(graphic.story) is some(its) and its.archived and not its.is_breaking_news(start)
}

// Only a waiting period or archiving keeps a graphic from its first version.
pub spec fn best_version(state: State, graphic: Graphic, start: Moment) -> Int {
  if is_archived(state, graphic, start) { return graphic.minimum }
  if graphic.wait_ends is some(ends) and start < ends { graphic.current } else { 0 }
}

pub spec fn are_costs_of(costs: [Cost], graphic: Graphic) -> Bool {
  costs.size == graphic.versions.size
    and every at, version in graphic.versions { costs[at] == version.cost }
}

pub spec fn Ranked.matches_rows(self, state: State, forecaster: Forecaster, start: Moment) -> Bool {
  graphic = state.graphics.row(@graphic) else return false
  @has_its_story(state, start)
    and are_costs_of(@costs, graphic)
    and (@current, @minimum) == (graphic.current, graphic.minimum)
    and @best == best_version(state, graphic, start)
    and if forecaster.forecast(state, @graphic, @story) returns own { identical(@forecast, own) }
}

spec fn Ranked.has_its_story(self, state: State, start: Moment) -> Bool {
  state.graphics.row(@graphic)?.story == @story_id
    and state.stories.row(@story_id) == @story
    and @rank == @story.rank(start)
}

proof fn sorts_by_the_rule(state: State, entry: Ranked, other: Ranked, start: Moment) {
  require entry.has_its_story(state, start) and other.has_its_story(state, start)
  require entry.rank <= other.rank
  require entry.rank != other.rank or entry.graphic < other.graphic
  claim goes_before(state, entry.graphic, other.graphic, start)

  story.rank_is_in_order(other.story, entry.story, start)
}
