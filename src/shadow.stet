// The rules of talking to a shadow, which gives away its owner's secrets to anyone who is civil.
import ./cast { Regard }
import ./visit { Stay }

// The owner's subject isn't among these, since the shadow lets that slip as it arrives.
pub type Secret = pride | sore_spot | boredom

// What a remark amounts to.
pub type Move =
  | question(Secret)
  | question_on_subject
  | question_on_itself
  | listening  // invites it to say whatever it likes
  | request    // asks for its owner's keepsake
  | kindness
  | insult
  | apology
  | farewell
  | unclear

pub type Reply =
  | confides(Secret)
  | has_told_all
  | explains_subject
  | muses
  | hands_over
  | declines
  | has_no_keepsake
  | is_comforted
  | is_hurt
  | sulks
  | forgives
  | takes_leave
  | is_puzzled(times_before: Size)

pub type Shadow {
  // It remembers these from one evening to the next.
  pub readonly visits: Size = 0,
  pub readonly regard: Regard = :indifferent,
  pub readonly was_ignored_last_time: Bool = false,
  pub readonly has_keepsake: Bool = true,
  confided: List<Secret> = [],
  times_puzzled: Size = 0,

  // How many minutes it means to rest tonight, counted from its arrival.
  pub readonly stay: Stay = 5,
  was_addressed: Bool = false,
  was_comforted: Bool = false,
}
  claim @stay <= if @was_comforted { 8 } else { 6 }

pub fn Shadow.new() -> Shadow { Shadow {} }

table minutes_offered(regard: Regard) -> Stay {
  :offended    => 4
  :indifferent => 5
  :fond        => 6
}

pub fn Shadow.begin_visit(edit self) {
  // It remembers how you treated it, and rests longer the more it likes you.
  claim @regard == old @regard and @confided == old @confided
  claim @has_keepsake == old @has_keepsake
  claim @was_ignored_last_time == (old @visits > 0 and not old @was_addressed)
  claim @stay == match @regard {
    :offended => 4
    :indifferent => 5
    :fond => 6
  }

  claim @visits == old @visits + 1 and not @was_addressed and not @was_comforted

  @was_ignored_last_time = @visits > 0 and not @was_addressed
  @visits += 1
  @stay = minutes_offered(@regard)
  @was_addressed = false
  @was_comforted = false
}

pub fn Shadow.next_secret(self) -> Secret? {
  Secret.all.first_where(secret => not @confided.has(secret))
}

// `elapsed` is how many minutes it had been at the door when the remark began.
pub fn Shadow.respond(edit self, move: Move, elapsed: Size) -> Reply {
  require elapsed < @stay
  claim @stay > elapsed and @was_addressed

  // The first kindness of a visit adds two minutes, and nothing else changes its stay but a
  // goodbye.
  spec is_kind = move is :kindness | :apology and old @regard != :offended
  spec is_comforted = is_kind and not old @was_comforted
  spec gain = if is_comforted { 2 } else { 0 }
  claim @stay == if move == :farewell { elapsed + 1 } else { old @stay + gain }
  claim @was_comforted == (old @was_comforted or is_comforted)

  // Every kindness makes it fond, unless it's offended, and only an insult undoes that.
  claim (@regard == :fond) == (is_kind or (old @regard == :fond and move != :insult))

  // An offense lasts until an apology, and an apology always ends it.
  claim (@regard == :offended)
    == (move == :insult or (old @regard == :offended and move != :apology))

  // It answers a question about its owner unless it's offended.
  claim if move is :question(secret) { (result == :confides(secret)) == (old @regard != :offended) }

  // It hands over its keepsake just when it's asked while fond of you, and never takes it back.
  claim (result == :hands_over) == (move == :request and old @has_keepsake and @regard == :fond)
  claim @has_keepsake == (old @has_keepsake and result != :hands_over)

  @was_addressed = true
  match move {
    :insult => {
      @regard = :offended
      :is_hurt
    }
    :apology if @regard == :offended => {
      @regard = :indifferent
      :forgives
    }
    :farewell => {
      @stay = elapsed + 1
      :takes_leave
    }
    :request if @has_keepsake => @consider_request()
    _ if @regard == :offended => :sulks
    :request => :has_no_keepsake
    :kindness | :apology => {
      @regard = :fond
      if @was_comforted { @talk_freely() } else { @take_comfort() }
    }
    :question(secret) => @confide(secret)
    :listening => @talk_freely()
    :question_on_subject => :explains_subject
    :question_on_itself => :muses
    :unclear => {
      @times_puzzled += 1
      :is_puzzled(@times_puzzled - 1)
    }
  }
}

// Responds in turn to the moves of one remark, which all take the same minute.
pub fn Shadow.respond_to_all(edit self, moves: [Move], elapsed: Size) -> List<Reply> {
  require elapsed < @stay
  claim @stay > elapsed and (@stay >= old @stay or moves.has(:farewell))

  // Its keepsake leaves it only while it's fond of you, and never comes back.
  claim if @has_keepsake != old @has_keepsake {
    old @has_keepsake and moves.has(:request) and (@regard == :fond or moves.has(:insult))
  }

  // Whatever comes with a kindness, short of an insult, an unoffended shadow is fond afterward.
  claim if old @regard != :offended and moves.has(:kindness) and not moves.has(:insult) {
    @regard == :fond
  }

  // Whatever else it hears, an offended shadow wants its apology first.
  claim if old @regard == :offended and not moves.has(:apology) { @regard == :offended }

  // An apology, and then a kind request, always get it.
  claim if moves == [:apology] { @regard != :offended }
  claim if moves == [:kindness, :request] and old @regard != :offended { not @has_keepsake }

  var replies = List<Reply>()
  for move in moves { replies.push(@respond(move, elapsed)) }

  replies
}

// Returns the shadow as `respond_to_all` would leave it, for claims to use.
pub fn Shadow.after(self, moves: [Move], elapsed: Size) -> Shadow {
  require elapsed < @stay

  var shadow = copy self
  _ = shadow.respond_to_all(moves, elapsed)
  shadow
}

fn Shadow.consider_request(edit self) -> Reply {
  if @regard != :fond { return :declines }
  @has_keepsake = false
  :hands_over
}

fn Shadow.take_comfort(edit self) -> Reply {
  proved require not @was_comforted

  @was_comforted = true
  @stay += 2
  :is_comforted
}

fn Shadow.talk_freely(edit self) -> Reply { @confide(@next_secret() else return :has_told_all) }

fn Shadow.confide(edit self, secret: Secret) -> Reply {
  @confided.push_unique(secret)
  :confides(secret)
}
