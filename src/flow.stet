// The shallow water equations on a staggered grid: a level in each cell, and a speed in each link.
//
// The surface slope is taken at the end of each step (Casulli's semi-implicit method), so a step
// can last a minute, though a wave crosses a cell in a second.
import ./basin { Cell }
import ./network { Link }
import ./sparse

const gravity = 9.81

// A link carries nothing until this many metres of water cover its sill.
pub const wet_depth = 0.02

// Velocity heads that a culvert loses: a half at its entry, and one at its exit.
const culvert_loss = 1.5

// Manning's n for concrete.
const culvert_roughness = 0.015

// Critical flow, which is the most that can cross a floor with H metres of water behind it. It's
// 1.705 * H^1.5 m³/s for each metre of width, and it runs at 2.557 * √H m/s.
const critical_flow_coefficient = 1.705
const critical_speed_coefficient = 2.557

// A culvert's friction is taken again if it turns out to be this many times too low. With less of
// a slip, the speed near slack water stays well below the tide's real peak.
const friction_slip = 5.0

// A drained cell stores nothing, but the solver needs a storage above zero.
const drained_storage = 1e-9

pub type Flow {
  cells: List<Cell>,
  pub readonly links: List<Link>,
  culverts: List<Size>,  // Their positions in `links`.
  cell_area: F64,
  bed_roughness: F64,
  solver: sparse.Solver,
  streams: List<Stream>,
  pub readonly history: ProofOnly<List<Snapshot>>,  // One for every step so far.
}
  claim @streams.size == @links.size
  claim every past in @history { past.streams.size == @links.size }
  claim if @history.last() is some(latest) { identical(latest.streams, @streams) }

// The streams that one step worked out, and the depths from which it began.
pub spec type Snapshot { streams: List<Stream>, depths: List<F64> }

// The water in one link. Only a culvert that's held to critical flow has a `drawn_down_speed`.
data Stream { speed: F64 = 0.0, depth: F64 = 0.0, drawn_down_speed: F64 = 0.0 }

// How fast the water leaves a culvert.
fn Stream.jet(self) -> F64 { max(@speed.abs(), @drawn_down_speed) }

pub fn Flow.new(cells: [Cell], links: [Link], cell_size: F64, bed_roughness: F64) -> Flow {
  claim identical(result.links, links) and result.history.is_empty()

  Flow {
    cells,
    links,
    culverts: List.filled_by(links.size, i => Size(i)).filter(i => links[i].kind is :culvert(_)),
    cell_area: cell_size * cell_size,
    bed_roughness,
    solver: sparse.Solver(cells.size, links.map(link => (link.from, link.to))),
    streams: links.map(_ => Stream {}),
    history: proof_only([]),
  }
}

// A stream slows as it spreads over the depth of a cell that's deeper than it is.
fn Stream.speed_in(self, cell_depth: F64) -> F64 {
  if cell_depth > @depth { @speed * @depth / cell_depth } else { @speed }
}

// The current in a dock cell, in m/s. To err on the high side, it takes the faster of each two
// opposite sides, or the jet of a culvert that opens there.
fn current(links: [Link], streams: [Stream], cell: Size, depth: F64) -> F64 {
  require streams.size == links.size
  claim never panics

  // A mooring where a culvert opens feels its full speed.
  claim every index, link in links {
    if link.kind is :culvert(_) and (link.from == cell or link.to == cell) {
      not streams[index].speed.abs() > result and not streams[index].drawn_down_speed > result
    }
  }

  var east = 0.0, south = 0.0, jet = 0.0
  for index, link in links {
    invariant every i, done in links[..index] {
      if done.kind is :culvert(_) and (done.from == cell or done.to == cell) {
        jet.is_nan() or not (streams[i].speed.abs() > jet or streams[i].drawn_down_speed > jet)
      }
    }

    if link.from != cell and link.to != cell { continue }
    match link.kind {
      :culvert(_) => jet = max(jet, streams[index].jet())
      :side => {
        speed = streams[index].speed_in(depth).abs()
        east = max(east, speed * link.east)
        south = max(south, speed * link.south)
      }
    }
  }

  max(east.hypot(south), jet)
}

pub fn Flow.current(self, cell: Size, depth: F64) -> F64 { current(@links, @streams, cell, depth) }

// Whether no step so far has had a current above `speed` in this cell.
pub spec fn Flow.has_kept_to(self, cell: Size, speed: F64) -> Bool {
  every past in @history {
    past.depths.get(cell) is some(depth) and current(@links, past.streams, cell, depth) <= speed
  }
}

// The seconds in which the fastest current crosses a cell. A longer step is stable, but a jet then
// spreads too slowly, and understates the current at a mooring in its path.
pub fn Flow.crossing_time(self) -> F64 {
  var rate = 0.0
  for index, link in @links {
    if link.kind is :side { rate = max(rate, @streams[index].speed.abs() / link.length) }
  }

  1.0 / rate
}

data Velocity { east: F64 = 0.0, south: F64 = 0.0 }

// The velocity at the middle of each cell. The sea is at rest.
fn Flow.velocities(self, depths: [F64]) -> List<Velocity> {
  var velocities = List.filled(@cells.size, Velocity {})
  for index, link in @links {
    if link.kind is :culvert(_) { continue }
    for cell in [link.from, link.to] {
      if @cells[cell] is :sea { continue }
      half = 0.5 * @streams[index].speed_in(depths[cell])
      velocities[cell].east += half * link.east
      velocities[cell].south += half * link.south
    }
  }

  velocities
}

// The water that enters a cell in m³/s, and the momentum that it brings in m⁴/s².
data Inflow { rate: F64 = 0.0, east: F64 = 0.0, south: F64 = 0.0 }

fn Flow.inflows(self, depths: [F64]) -> List<Inflow> {
  velocities = @velocities(depths)
  var inflows = List.filled(@cells.size, Inflow {})
  for index, link in @links {
    Stream { speed, depth, .. } = @streams[index]
    (source, target) = if speed > 0.0 { (link.from, link.to) } else { (link.to, link.from) }
    if @cells[target] is :sea { continue }
    carried = match link.kind {
      :side => velocities[source]
      :culvert(_) => {
        jet = @streams[index].jet().copysign(speed)
        Velocity { east: jet * link.east, south: jet * link.south }
      }
    }

    rate = speed.abs() * depth * link.width
    edit inflow = inflows[target]
    inflow.rate += rate
    inflow.east += rate * carried.east
    inflow.south += rate * carried.south
  }

  inflows
}

// Friction slows the water in a link by `drag * speed²`, in m/s². As a call, it slows a whole run.
inline fn Flow.drag(self, link: Link, depth: F64) -> F64 {
  match link.kind {
    :side => manning_drag(@bed_roughness, depth)
    :culvert(_) => {
      roof = if depth >= link.height { link.width } else { 0.0 }
      radius = link.width * depth / (link.width + 2.0 * depth + roof)
      manning_drag(culvert_roughness, radius) + culvert_loss / (2.0 * link.length)
    }
  }
}

fn manning_drag(roughness: F64, hydraulic_radius: F64) -> F64 {
  gravity * roughness * roughness / (hydraulic_radius * hydraulic_radius.cbrt())
}

// The sea's level as a step begins and ends.
pub data Sea { before: F64, after: F64 }

// A link's momentum equation for one step. Its new speed is
// `speed + per_metre * (the rise of its dock cell at from - the rise at to)`.
data Response {
  speed: F64 = 0.0,
  per_metre: F64 = 0.0,
  depth: F64 = 0.0,
  cover: F64 = 0.0,       // The height of the higher water over the sill.
  resistance: F64 = 1.0,  // What friction has divided `speed` and `per_metre` by.
}

fn Response.speed_at(self, link: Link, rises: [F64]) -> F64 {
  @speed + @per_metre * (rises[link.from] - rises[link.to])
}

// The speed at which a culvert carries critical flow, spread over the whole of `depth`.
fn Response.held_speed(self) -> F64 { critical_flow_coefficient * @cover * @cover.sqrt() / @depth }

// The speed of that same flow as it leaves, where its surface is drawn down.
fn Response.drawn_down_speed(self) -> F64 { critical_speed_coefficient * @cover.sqrt() }

// Solves u * (1 + renewal + friction * |u|) = unresisted, and returns unresisted / u.
fn resistance_to(unresisted: F64, renewal: F64, friction: F64) -> F64 {
  half = 0.5 * (1.0 + renewal)
  half + (half * half + friction * unresisted.abs()).sqrt()
}

fn Flow.responses(self, depths: [F64], sea: Sea, seconds: F64) -> List<Response> {
  inflows = @inflows(depths)
  levels = network.levels(@cells, depths, sea.before)
  List.filled_by(@links.size, index => {
    link = @links[index]

    // Water that falls off a sill isn't drawn on by how far it falls.
    (at_from, at_to) = (max(levels[link.from], link.sill), max(levels[link.to], link.sill))
    cover = max(at_from, at_to) - link.sill
    if cover < wet_depth { return Response {} }
    depth = min(cover, link.height)

    // Advection: the water that enters the two cells draws the link toward its own velocity.
    var renewal = 0.0, pull = 0.0
    if link.kind is :side {
      (a, b) = (inflows[link.from], inflows[link.to])
      volume = @cell_area * (max(depths[link.from], depth) + max(depths[link.to], depth))
      scale = seconds / volume
      renewal = scale * (a.rate + b.rate)
      pull = scale * ((a.east + b.east) * link.east + (a.south + b.south) * link.south)
    }

    // Renewal that's taken at the new speed is always stable but makes the water sluggish, so as
    // much as is safe is taken at the old speed.
    replaced = min(renewal, 0.5)
    renewal -= replaced

    per_metre = gravity * seconds / link.length
    unresisted = @streams[index].speed * (1.0 - replaced) + pull + per_metre * (at_from - at_to)

    // Friction is taken at the speed that the present slope would give. At the old speed, it would
    // oscillate.
    resistance = resistance_to(unresisted, renewal, @drag(link, depth) * seconds)

    sea_rise = max(sea.after, link.sill) - max(sea.before, link.sill)
    sea_end = F64(Int(@cells[link.from] is :sea) - Int(@cells[link.to] is :sea))
    Response {
      speed: (unresisted + per_metre * sea_end * sea_rise) / resistance,
      per_metre: per_metre / resistance,
      depth,
      cover,
      resistance,
    }
  })
}

// A step that begins at slack water takes almost no friction, and the head that builds up during
// it would race the water through a short culvert. If that's how the culvert came to this speed,
// this returns its response with the friction of that head.
fn Flow.with_more_friction(
  self,
  link: Link,
  response: Response,
  speed: F64,
  seconds: F64,
) -> Response? {
  friction = @drag(link, response.depth) * seconds
  resistance = resistance_to(speed * response.resistance, 0.0, friction)
  if not resistance > friction_slip * response.resistance { return none }
  share = response.resistance / resistance
  Response {
    ..response,
    speed: share * response.speed,
    per_metre: share * response.per_metre,
    resistance,
  }
}

// The depth over one cell that a link passes in this time, for each m/s of its speed.
fn Flow.passed(self, link: Link, depth: F64, seconds: F64) -> F64 {
  link.width * depth * seconds / @cell_area
}

// Solves the continuity equation for how far each dock cell rises. Other cells get 0.
fn Flow.rises(self, depths: [F64], responses: [Response], seconds: F64) -> List<F64> {
  var storage = List.filled(@cells.size, 1.0), sources = List.filled(@cells.size, 0.0)
  var weights = List.filled(@links.size, 0.0)
  for index, link in @links {
    response = responses[index]
    passed = @passed(link, response.depth, seconds)
    (transfer, weight) = (passed * response.speed, passed * response.per_metre)
    (is_from_sea, is_to_sea) = (@cells[link.from] is :sea, @cells[link.to] is :sea)
    if is_from_sea { storage[link.to] += weight } else { sources[link.from] -= transfer }
    if is_to_sea { storage[link.from] += weight } else { sources[link.to] += transfer }
    if not is_from_sea and not is_to_sea { weights[index] = weight }
  }

  // A cell that would fall below its bed gives just what it has, and the rest is solved again.
  // That only lowers other levels, so no drained cell has to be taken back.
  var is_drained = List.filled(@cells.size, false)
  loop {
    rises = @solver.solve(storage, weights, sources)
    var is_settled = true
    for cell, rise in rises {
      if not is_drained[cell] and depths[cell] + rise < 0.0 {
        storage[cell] = storage[cell] - 1.0 + drained_storage
        sources[cell] += depths[cell]
        is_drained[cell] = true
        is_settled = false
      }
    }

    if is_settled { return rises }
  }
}

// Where a culvert stands against critical flow while a step is solved. It only moves down this
// list. A held one keeps the response that it would have if it were free.
type CulvertState =
  | free
  | held(Response)
  | let_go  // Holding another culvert back left this one with less than its limit to carry.
  | held_for_good(Response)

// What a culvert has to change to, now that the cells rise by `rises`. It's none if they suit it.
fn Flow.revised(
  self,
  link: Link,
  state: CulvertState,
  response: Response,
  rises: [F64],
  seconds: F64,
) -> (CulvertState, Response)? {
  if response.depth == 0.0 { return none }
  speed = response.speed_at(link, rises)
  match state {
    :free | :let_go => {
      if @with_more_friction(link, response, speed, seconds) is some(slower) {
        return (state, slower)
      }

      if not speed.abs() > response.held_speed() { return none }
      held = Response { ..response, speed: response.held_speed().copysign(speed), per_metre: 0.0 }
      (if state is :free { :held(response) } else { :held_for_good(response) }, held)
    }
    :held(free) => if free.speed_at(link, rises) / speed >= 1.0 { none } else { (:let_go, free) }
    :held_for_good(_) => none
  }
}

// As a call, this slows a whole run a little.
inline fn Flow.streams_from(
  self,
  responses: [Response],
  states: Map<Size, CulvertState>,
  rises: [F64],
) -> List<Stream> {
  var streams = List.filled_by(@links.size, index => {
    response = responses[index]
    Stream { speed: response.speed_at(@links[index], rises), depth: response.depth }
  })

  for index, state in states {
    if state is :held(free) | :held_for_good(free) {
      streams[index].drawn_down_speed = free.drawn_down_speed()
    }
  }

  streams
}

// Solves a step for every link's stream. If any culvert has to be revised, the step is solved
// again, so that the other links carry only what really arrives.
//
// That ends, since each revision does one of two things. It moves a culvert to a later state, which
// can happen three times. Or it multiplies its resistance by over `friction_slip`, which soon
// catches up with any head that the step can build.
fn Flow.solve(self, depths: [F64], sea: Sea, seconds: F64) -> List<Stream> {
  claim result.size == @links.size

  var responses = @responses(depths, sea, seconds)
  var states = Map<Size, CulvertState>()  // By link. Most steps revise none, and all start free.
  loop {
    rises = @rises(depths, responses, seconds)
    var is_settled = true
    for index in @culverts {
      state = states.get(index) else :free
      (next, response) =
        @revised(@links[index], state, responses[index], rises, seconds) else continue
      states[index] = next
      responses[index] = response
      is_settled = false
    }

    if is_settled { return @streams_from(responses, states, rises) }
  }
}

// Advances the currents, given the depth of water in each dock cell and 0 for the others. Returns
// the water that passes along each link, as metres of depth over one cell.
pub fn Flow.step(edit self, depths: [F64], sea: Sea, seconds: F64) -> List<F64> {
  claim identical(@history, old @history + [Snapshot { streams: @streams, depths }])

  @streams = @solve(depths, sea, seconds)
  @history = proof_only(@history + [Snapshot { streams: @streams, depths }])
  List.filled_by(@links.size, index => {
    @streams[index].speed * @passed(@links[index], @streams[index].depth, seconds)
  })
}
