// Infers the order in which the mailer takes messages.
//
// Whenever one message is taken while another waits, that pair agrees or disagrees with each order.
// A message is taken when it departs or is first retried. After that the mailer's retry schedule
// decides its turn, so it's no longer evidence.
import ./history { History }
import ./seniority { Seniority, at_oldest }

// Parallel workers and slow deliveries keep even a strict mailer from a perfect score.
const fitting_share = 0.8

// Orders whose shares are this close can't be told apart.
const tie_margin = 0.02

// How many standard deviations from a random order a result has to be.
const significance = 3.0

pub table Order | title: Str {
  oldest        | "oldest first"
  newest        | "newest first"
  alphabetical  | "alphabetically first"
}

// `variance` is that of `agreeing`, had the mailer picked at random.
pub data Evidence { order: Order, agreeing: Int = 0, opposing: Int = 0, variance: F64 = 0.0 }

pub type Verdict = fits(List<Order>) | none_fits | too_little_evidence

pub data Finding {
  verdict: Verdict,
  evidence: List<Evidence>,
  counts_unmoved: Bool,  // Whether the evidence includes messages that were never taken.
}

// A message that waited untouched in the listings from `first` to `last`.
data Wait { first: Int, last: Int, is_taken: Bool, seniority: Seniority, name: Str }

// A pile of old, stuck messages would make any mailer look as if it served the newest first. So
// messages that were never taken only count if the others don't settle it.
pub fn infer(seen: History) -> Finding {
  waits = waits_in(seen)
  among_taken = weigh(waits.filter(wait => wait.is_taken), seen.listings)
  verdict = judge(among_taken)
  if verdict is not :too_little_evidence {
    return Finding { verdict, evidence: among_taken, counts_unmoved: false }
  }

  among_all = weigh(waits, seen.listings)
  wider = judge(among_all)
  if wider is :fits(orders)
      and among_taken.any(one => orders.has(one.order) and one.opposing > one.agreeing) {
    return Finding { verdict, evidence: among_taken, counts_unmoved: false }
  }

  Finding { verdict: wider, evidence: among_all, counts_unmoved: true }
}

fn waits_in(seen: History) -> List<Wait> {
  var waits = List<Wait>()
  for message in seen.messages {
    // A message with no date has no sure place in line, so it's no evidence.
    if not message.is_counted() or message.written is none { continue }
    last = message.counted_retries().first().map(listing => listing - 1) else message.last
    is_taken = last < seen.latest()
    waits.push(Wait {
      first: message.counted_from,
      last,
      is_taken,
      seniority: at_oldest(message),
      name: message.first_name,
    })
  }

  waits
}

fn judge(evidence: [Evidence]) -> Verdict {
  fitting = evidence.filter(one => one.fits())
  best = fitting.max_by(one => one.share()) else {
    would_have_shown = evidence.all(one => one.is_beyond_chance(fitting_share))
    return if would_have_shown { :none_fits } else { :too_little_evidence }
  }

  :fits(fitting.filter(one => one.share() >= best.share() - tie_margin).map(one => one.order))
}

pub fn Evidence.pairs(self) -> Int { @agreeing + @opposing }

fn Evidence.share(self) -> F64 { F64(@agreeing) / F64(@pairs()) }

fn Evidence.fits(self) -> Bool {
  @pairs() > 0 and @share() >= fitting_share and @is_beyond_chance(@share())
}

// Whether a random mailer would be unlikely to agree in this share of the pairs.
fn Evidence.is_beyond_chance(self, share: F64) -> Bool {
  (share - 0.5) * F64(@pairs()) > significance * @variance.sqrt()
}

fn weigh(waits: [Wait], listings: Int) -> List<Evidence> {
  oldest = count_pairs(:oldest, waits, listings, (a, b) => a.seniority < b.seniority)
  [
    oldest,
    Evidence { ..oldest, order: :newest, agreeing: oldest.opposing, opposing: oldest.agreeing },
    count_pairs(:alphabetical, waits, listings, (a, b) => a.name < b.name),
  ]
}

// This is the Mann-Whitney statistic, summed over the intervals. Pairs that tie are left out, but
// the variance isn't lowered for them, which errs toward too little evidence.
fn count_pairs(
  order: Order,
  waits: [Wait],
  listings: Int,
  is_ahead: fn(Wait, Wait) -> Bool,
) -> Evidence {
  var line = copy waits, evidence = Evidence { order }
  line.sort_with(is_ahead)
  for listing in 0..listings - 1 {
    var taken = 0, left = 0, taken_ahead = 0, left_ahead = 0
    for at, wait in line {
      if at > 0 and is_ahead(line[at - 1], wait) { (taken_ahead, left_ahead) = (taken, left) }
      if wait.last == listing {
        taken += 1
        evidence.opposing += left_ahead
      } else if wait.first <= listing < wait.last {
        left += 1
        evidence.agreeing += taken_ahead
      }
    }

    evidence.variance += F64(taken) * F64(left) * F64(taken + left + 1) / 12.0
  }

  evidence
}
