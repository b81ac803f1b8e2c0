// Finds how close to the cutoff the treated share has to be looked at, to tell a jump from a climb.
//
// The outcome's window knows nothing of the treatment. If the treated share climbs steeply through
// the cutoff and then levels off, lines that span the bend miss each other, as they would at a
// jump. The usual choice of width is no cure, since its polynomials miss a narrow climb too. So
// this compares plain counts, which show a climb even among a few dozen records.

import ./clusters { Clusters, are_clustered }
import ./design { Cutoff, Record, Side, all_follow_rule, distance }
import ./numbers { largest_magnitude }
import ./tolerance { Tolerance, Tolerances }

// How many standard errors it takes to believe that the share isn't level. Many bands are compared,
// and a false alarm can cost a real jump its effect, so it's high. It's higher still for narrowing
// again, or a gentle slope would give chance one try after another.
const first_evidence = 3.0
const further_evidence = 4.8

// A lone exception beside the cutoff is very unlikely by chance, but one record shows no climb, and
// nor does one cluster.
const most_from_one_witness = 2.5

// Returns a width in which the treated share has no room to bend, or none if it's level throughout
// each side. `direction` is the sign of the share's apparent jump.
pub fn close_width(
  records: [Record],
  cutoff: Cutoff,
  tolerances: Tolerances,
  direction: F64,
) -> F64? {
  claim if all_follow_rule(records, cutoff) { result is none }

  bands = nested_bands(records, cutoff, tolerances)
  var level = try inner_band(bands, 0, direction, first_evidence, records, cutoff)
  while inner_band(bands, level, direction, further_evidence, records, cutoff) is some(inner) {
    level = inner
  }

  // A quadratic can follow the share a little past where it's level. The reach may be zero.
  (1.5 * bands[level].reach).nextafter(F64.infinity())
}

// Returns the band whose treated share differs most from the rest of the band at `outer`, or none
// if none differs by `evidence` standard errors.
fn inner_band(
  bands: [Band],
  outer: Int,
  direction: F64,
  evidence: F64,
  records: [Record],
  cutoff: Cutoff,
) -> Int? {
  claim if evidence > 0.0 and (every band in bands { band.follows_rule() }) { result is none }

  whole = bands[outer]
  ineligible = Members.of(:ineligible, whole.reach, records, cutoff)
  eligible = Members.of(:eligible, whole.reach, records, cutoff)
  contrasts = bands[outer + 1..].map(
    inner => contrast(
      inner.ineligible.excess(whole.ineligible, inner.reach, ineligible),
      inner.eligible.excess(whole.eligible, inner.reach, eligible),
      direction,
    )
  )

  best = try contrasts.find_max_by(contrast => contrast)
  if contrasts[best] > evidence { outer + 1 + best } else { none }
}

// The records that are at most `reach` from the cutoff.
type Band { reach: F64, ineligible: Count, eligible: Count }

spec fn Band.follows_rule(self) -> Bool { @ineligible.treated == 0 and @eligible.untreated == 0 }

type Count { treated: Int, untreated: Int }

// The first band has all of the records, and each of the rest stops short of three quarters of the
// last one's reach.
fn nested_bands(records: [Record], cutoff: Cutoff, tolerances: Tolerances) -> List<Band> {
  claim if all_follow_rule(records, cutoff) {
    every band in result { band.follows_rule() }
  }

  var bands = List<Band>()
  var ineligible = Distances { tolerance: tolerances.ineligible }
  var eligible = Distances { tolerance: tolerances.eligible }
  for record in records {
    edit own = if cutoff.side_of(record.score) == :eligible { eligible } else { ineligible }
    edit group = if record.is_treated { own.treated } else { own.untreated }
    group.push(distance(record, cutoff))
  }

  while ineligible.count().size() + eligible.count().size() > 0.0 {
    invariant if all_follow_rule(records, cutoff) {
      ineligible.treated.is_empty()
        and eligible.untreated.is_empty()
        and every band in bands { band.follows_rule() }
    }

    reach = max(ineligible.reach(), eligible.reach())
    bands.push(Band { reach, ineligible: ineligible.count(), eligible: eligible.count() })
    ineligible.keep_within(0.75 * reach)
    eligible.keep_within(0.75 * reach)
  }

  bands
}

// One side's distances from the cutoff. They're kept apart, so that a band needs no counting.
type Distances { tolerance: Tolerance, treated: List<F64> = [], untreated: List<F64> = [] }

fn Distances.count(self) -> Count { Count { treated: @treated.size, untreated: @untreated.size } }

fn Distances.reach(self) -> F64 {
  max(largest_magnitude(@treated), largest_magnitude(@untreated))
}

fn Distances.keep_within(edit self, limit: F64) {
  @treated.retain(each => @tolerance.is_inside(each, limit))
  @untreated.retain(each => @tolerance.is_inside(each, limit))
}

// A climb through the cutoff draws the two sides' shares toward each other, so their evidence of
// that is pooled. One side's change counts by itself too, either way up, but has to be clearer.
fn contrast(ineligible: F64, eligible: F64, direction: F64) -> F64 {
  claim if ineligible == 0.0 and eligible == 0.0 { not (result > 0.0) }

  pooled = direction * (ineligible - eligible) / 2.0.sqrt()
  max(pooled, 0.8 * max(ineligible.abs(), eligible.abs()))
}

// Returns how many standard errors the treated share here is above that in the rest of `outer`. It
// goes by the likelihood ratio, since a plain z-test makes too much of one rare exception.
fn Count.excess(self, outer: Count, reach: F64, members: Members?) -> F64 {
  claim if (@treated == 0 and outer.treated == 0) or (@untreated == 0 and outer.untreated == 0) {
    result == 0.0
  }

  rest = Count { treated: outer.treated - @treated, untreated: outer.untreated - @untreated }
  lead = F64(@treated) * F64(rest.untreated) - F64(@untreated) * F64(rest.treated)
  if lead == 0.0 { return 0.0 }
  gain = @log_likelihood() + rest.log_likelihood() - outer.log_likelihood()
  var evidence = (2.0 * gain.abs()).sqrt()
  var witnesses = if lead > 0.0 { @treated } else { @untreated }
  if members is some(clustered) {
    evidence /= clustered.design_effect(reach, self, rest).sqrt()
    witnesses = clustered.witnesses(reach, lead > 0.0)
  }

  (if witnesses > 1 { evidence } else { min(evidence, most_from_one_witness) }).copysign(lead)
}

fn Count.size(self) -> F64 { F64(@treated + @untreated) }

fn Count.log_likelihood(self) -> F64 {
  [@treated, @untreated]
    .filter(count => count > 0)
    .sum(count => F64(count) * (F64(count) / @size()).ln())
}

// One side's records in a band, and their clusters.
type Members { distances: List<F64>, is_treated: List<Bool>, clusters: Clusters }

// Returns none if the records name no clusters.
fn Members.of(side: Side, reach: F64, records: [Record], cutoff: Cutoff) -> Members? {
  if not are_clustered(records) { return none }
  own = records.filter(record => {
    cutoff.side_of(record.score) == side and distance(record, cutoff) <= reach
  })

  Members {
    distances: own.map(record => distance(record, cutoff)),
    is_treated: own.map(record => record.is_treated),
    clusters: try Clusters.of(own),
  }
}

// Returns how many times as much the share within `reach`, less that of the rest, varies for the
// records' being in clusters, after Rao and Scott (1981). Each record is compared with its own
// part's share, or a climb that every cluster shows would be taken for their noise.
fn Members.design_effect(self, reach: F64, inner: Count, rest: Count) -> F64 {
  weights =
    @distances.map(each => if each <= reach { 1.0 / inner.size() } else { -1.0 / rest.size() })
  residuals = List.filled_by(@distances.size, i => {
    part = if @distances[i] <= reach { inner } else { rest }
    F64(if @is_treated[i] { part.untreated } else { -part.treated }) / part.size()
  })

  max(@clusters.design_effect(weights, residuals), 1.0)
}

// Returns how many clusters have a record within `reach` that's treated, or else that isn't.
fn Members.witnesses(self, reach: F64, is_treated: Bool) -> Int {
  var has_one = List.filled(@clusters.names.size, false)
  for i, each in @distances {
    if each <= reach and @is_treated[i] == is_treated { has_one[@clusters.places[i]] = true }
  }

  has_one.count(it_has => it_has)
}
