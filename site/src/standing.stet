// Where the two of them stand, and how one remark changes that.
import ./keepsake { Keepsakes, no_keepsakes }
import ./layer { Comfort, Layer, answering_layer, max_comfort }
import ./remark { Move, Remark }

pub const max_nerve = 10
pub const max_turns = 12

// Hearing him admit it, even through a puppet, gives her this much nerve.
pub const heartening = 2

pub type Nerve = Int where 0 <= it <= max_nerve
pub type Weight = Int where 0 <= it <= 10
pub type Turns = Int where 0 <= it <= max_turns

// How much has to have sunk in before he'll admit it in each layer.
pub data Needs { pantry: Weight, wood: Weight, room: Weight }

pub fn Needs.of(self, layer: Layer) -> Weight {
  match layer {
    :pantry => @pantry
    :wood => @wood
    :room => @room
  }
}

pub data Standing {
  comfort: Comfort,
  nerve: Nerve,
  turns_left: Turns,
  needs: Needs,
  // These are all that the evening has a place for, until `holding` leaves just those that she has.
  keepsakes: Keepsakes = no_keepsakes,
  sunk_in: Weight = 0,
  // This is the shallowest layer in which he has made his admission.
  admitted_in: Layer? = none,
  said: List<Remark> = [],
}

pub type Reply =
  | heard
  | dismissed
  // Too little has sunk in, so he keeps to his old story.
  | denied
  // He's further out than the admission has come, so he changes the subject.
  | evaded
  // He has gone back to a layer in which he has already admitted it.
  | repeated
  | admitted
  | walked_out

pub data Exchange { move: Move, layer: Layer, reply: Reply, after: Standing }

pub type Obstacle = evening_over | already_said | no_keepsake | too_little_nerve

// The layer that the admission has to reach next. It moves outward one layer at a time.
pub fn Standing.next_layer(self) -> Layer {
  match @admitted_in {
    none => :pantry
    :pantry => :wood
    :wood | :room => :room
  }
}

pub fn Standing.has_admitted_in(self, layer: Layer) -> Bool {
  @admitted_in is some(shallowest) and shallowest.depth <= layer.depth
}

pub fn Standing.is_over(self) -> Bool { @admitted_in is :room or @comfort == 0 or @turns_left == 0 }

// How things stand for her next remark, which may only use a keepsake that she holds now.
pub fn Standing.holding(self, held: Keepsakes) -> Standing {
  Standing { ..self, keepsakes: @keepsakes.shared_with(held) }
}

pub fn Standing.obstacle_to(self, move: Move) -> Obstacle? {
  // Only the question can be said twice. Nothing else stops her, if she has the nerve and any
  // keepsake that it needs.
  spec is_unsaid = move.remark == :question or every earlier in @said { earlier != move.remark }
  spec has_enough = move.nerve_cost() <= @nerve and @keepsakes.allow(move.remark)
  claim (result is none) == (not @is_over() and is_unsaid and has_enough)

  if @is_over() { return :evening_over }
  if move.remark != :question and @said.has(move.remark) { return :already_said }
  if not @keepsakes.allow(move.remark) { return :no_keepsake }
  if move.nerve_cost() > @nerve { return :too_little_nerve }
  none
}

// Returns none if she can't make this move.
pub fn Standing.respond(self, move: Move) -> Exchange? {
  claim (result is none) == (@obstacle_to(move) is not none)
  claim if result is some(exchange) { exchange.move == move and follows(self, exchange) }
  claim if result is some(exchange) { (exchange.reply == :dismissed) == is_only_a_story(exchange) }
  claim if result is some(exchange) { is_the_right_refusal(self, exchange) }
  claim if result is some(exchange) { moves_the_meters(self, exchange) }
  claim never panics

  if @obstacle_to(move) is not none { return none }
  var after = copy self
  after.comfort = (@comfort + move.warmth()).clamp(0, max_comfort)
  after.turns_left -= 1
  after.said.push(move.remark)

  layer = answering_layer(after.comfort)
  reply = if after.comfort == 0 { Reply.walked_out } else { @reply_to(move, layer) }
  gained = if reply == :admitted { heartening } else { 0 }
  after.nerve = min(@nerve - move.nerve_cost() + gained, max_nerve)
  if reply == :heard { after.sunk_in = min(@sunk_in + move.weight(), @needs.room) }
  if reply == :admitted { after.admitted_in = layer }
  Exchange { move, layer, reply, after }
}

fn Standing.reply_to(self, move: Move, layer: Layer) -> Reply {
  if move.is_dismissed_from(layer) { return :dismissed }
  if move.remark != :question { return :heard }
  if layer.depth > @next_layer().depth { return :repeated }
  if layer.depth < @next_layer().depth { return :evaded }
  if @sunk_in < @needs.of(layer) { :denied } else { :admitted }
}

// What has to be true of every exchange, given how things stood before it.
pub spec fn follows(before: Standing, exchange: Exchange) -> Bool {
  after = exchange.after
  was_depth = before.admitted_in?.depth else 3
  is_earned = exchange.move.remark == :question
    and exchange.move.voice.depth <= exchange.layer.depth
    and exchange.layer.depth == was_depth - 1
    and before.sunk_in >= before.needs.of(exchange.layer)
    and after.comfort > 0

  exchange.layer == answering_layer(after.comfort)
    and (exchange.reply == :admitted) == is_earned
    and after.admitted_in == (if is_earned { some(exchange.layer) } else { before.admitted_in })
    and (exchange.reply != :dismissed or after.sunk_in == before.sunk_in)
    and after.turns_left == before.turns_left - 1
}

// He leaves just when his comfort is gone. If he takes the question seriously and doesn't admit
// it, his reply gives the true reason, which the forecast passes on to the player.
spec fn is_the_right_refusal(before: Standing, exchange: Exchange) -> Bool {
  is_asked = exchange.move.remark == :question
  depth = exchange.layer.depth
  was_depth = before.admitted_in?.depth else 3

  (exchange.reply == :walked_out) == (exchange.after.comfort == 0) and match exchange.reply {
    :heard => not is_asked
    :repeated => is_asked and depth >= was_depth
    :evaded => is_asked and depth < was_depth - 1
    :denied => is_asked and depth == was_depth - 1
    :admitted | :dismissed | :walked_out => true
  }
}

// A remark does what its card says, as far as the meters go, and nothing else changes.
spec fn moves_the_meters(before: Standing, exchange: Exchange) -> Bool {
  Exchange { move, reply, after, .. } = exchange
  gained = if reply == :admitted { heartening } else { 0 }
  heard = min(before.sunk_in + move.weight(), before.needs.room)

  after.comfort == max(0, min(before.comfort + move.warmth(), max_comfort))
    and after.nerve == min(before.nerve - move.nerve_cost() + gained, max_nerve)
    and after.sunk_in == (if reply == :heard { heard } else { before.sunk_in })
    and after.said == before.said + [move.remark]
    and after.needs == before.needs
    and after.keepsakes == before.keepsakes
}

// If he stays at the table, he waves off a hard thing, her own admission, the question or a
// keepsake, when it comes from deeper in the fable than he answers.
pub spec fn is_only_a_story(exchange: Exchange) -> Bool {
  exchange.move.remark is :complaint | :sorrow | :wound | :confession | :question | :book
      | :envelope
    and exchange.move.voice.depth > exchange.layer.depth
    and exchange.after.comfort > 0
}

// What she holds decides only whether she can say a remark, and never how it goes. So an exchange
// is the same when it's replayed, whatever she holds by then.
pub proof fn holding_changes_no_answer(standing: Standing, held: Keepsakes, move: Move) {
  claim (standing.holding(held).obstacle_to(move) is none)
    == (held.allow(move.remark) and standing.obstacle_to(move) is none)
  claim if standing.holding(held).respond(move) is some(foreseen) {
    standing.respond(move) is some(given)
      and foreseen == Exchange { ..given, after: given.after.holding(held) }
  }
}

// The two voices may leave him in different layers, so this compares whole exchanges.
pub proof fn hiding_is_dismissed_no_less(standing: Standing, near: Move, far: Move) {
  require near.remark == far.remark and near.voice.depth < far.voice.depth
  claim if standing.respond(near)?.reply == :dismissed {
    standing.respond(far)?.reply == :dismissed
  }
}

// Every puppet has a price: at some comfort, he'd take from the nearer voice what he waves off
// from the deeper one.
pub proof fn hiding_is_sometimes_dismissed_more(standing: Standing, near: Move, far: Move) {
  require near.remark == far.remark and near.remark.tone != :warm
  require near.voice.depth < far.voice.depth and standing.obstacle_to(near) is none
  claim any comfort: Comfort { tells_apart(Standing { ..standing, comfort }, near, far) }
}

spec fn tells_apart(standing: Standing, near: Move, far: Move) -> Bool {
  if standing.respond(near) returns bold and standing.respond(far) returns shy {
    bold is some(taken) and taken.reply is not :dismissed | :walked_out and shy?.reply == :dismissed
  }
}

// She's never waved off when she dares to use no puppet, or when she's only being kind.
pub proof fn bare_hands_and_kindness_get_through(standing: Standing, move: Move) {
  require move.voice == :room or move.remark.tone == :warm
  claim standing.respond(move)?.reply != :dismissed
}

// However badly it has gone, she's never left with nothing that she dares to say.
pub proof fn she_can_always_ask_the_smaller_puppet(standing: Standing) {
  claim standing.is_over()
    or standing.obstacle_to(Move { remark: :question, voice: :pantry }) is none
}

// A warm word, her own admission or the envelope never costs him any comfort, in any voice.
pub proof fn kindness_never_drives_him_away(standing: Standing, move: Move) {
  require move.remark is :joke | :praise | :memory | :care | :confession | :envelope
  claim if standing.respond(move) is some(exchange) {
    exchange.after.comfort >= standing.comfort and exchange.reply != :walked_out
  }
}

// Whatever has gone before, a hard thing, the question or the green book never leaves him less
// comfortable from a deeper voice.
pub proof fn hiding_never_hurts_him_more(standing: Standing, near: Move, far: Move) {
  require near.remark == far.remark
    and (near.remark.tone is :hard | :asking or near.remark == :book)
  require near.voice.depth < far.voice.depth
  claim if standing.respond(near) is some(bold) {
    standing.respond(far) is some(shy) and shy.after.comfort >= bold.after.comfort
  }
}
