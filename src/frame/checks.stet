// Checks a span's deflection against its limit.
import ./baseline { Baseline }
import ./chain { Chain }
import ./peaks { Peak, first_largest }
import ./response { Inaccurate, Response }
import ./structure { Structure }

// There's a check for each name in the span's `under`, in that order, unless it has been narrowed.
pub type SpanChecks { pub readonly name: Text, pub readonly checks: List<Check> }

// A span's largest deflection under one case or combination, which is `at` from a member's start.
pub data Check {
  under: Text,
  deflection: F64,
  member: Text,
  at: F64,
  allowed: F64,
  may_be_rounding: Bool,  // if so, the deflection and the usage are best shown as zero
}

pub fn Check.usage(self) -> F64 { @deflection.abs() / @allowed }
pub fn Check.passes(self) -> Bool { is_acceptable(@usage()) }

fn is_acceptable(usage: F64) -> Bool { usage - 1.0 < 1e-9 }

// It isn't enough to ask the governing check, whose usage may be a billionth below the greatest.
pub fn SpanChecks.passes(self) -> Bool {
  // The limit is written out, so that a change to the helpers can't loosen the claim with the code.
  claim result == every check in @checks { check.deflection.abs() / check.allowed - 1.0 < 1e-9 }

  @checks.all(check => check.passes())
}

// Returns the first check whose usage is within a billionth of the greatest.
pub fn SpanChecks.governing(self) -> read Check {
  @checks[
    first_largest(@checks.map(check => if check.may_be_rounding { 0.0 } else { check.usage() }))
  ]
}

// Returns the span with just its checks that are under these names or that fail, or none if it has
// no such check.
pub fn SpanChecks.narrowed(self, names: [Text]) -> SpanChecks? {
  claim (result is none) == every check in @checks { not names.has(check.under) and check.passes() }
  claim if result is some(span) {
    span.name == @name
      and identical(span.checks, @checks.filter(it => names.has(it.under) or not it.passes()))
  }

  // No failure is lost, and none is made up.
  claim (result is some(span) and not span.passes()) == not @passes()

  checks = @checks.filter(check => names.has(check.under) or not check.passes())
  if checks.is_empty() { none } else { SpanChecks { name: @name, checks } }
}

// There's a response to each of the loadings that the chain was made with.
internal fn SpanChecks.new(
  chain: Chain,
  structure: Structure,
  responses: [Response],
) -> SpanChecks {
  claim if succeeds {
    result.name == chain.name and result.checks.size == chain.under.size
  }

  checks = chain.under.map(at => {
    response = responses[at]
    check_of(peaks_along(chain, structure, response), response.name, chain.allowed)
  })

  SpanChecks { name: chain.name, checks }
}

// Each place where the span's deflection may be largest, in order from its start.
fn peaks_along(chain: Chain, structure: Structure, response: Response) -> List<Peak> {
  baseline = Baseline(chain, structure)
  chain.links.flat_map(link => {
    peaks = response.shape_of(link.bar).peaks(baseline.gauge(structure.bars[link.bar], response))
    if link.is_reversed { peaks.reversed() } else { peaks }
  })
}

fn check_of(peaks: [Peak], under: Str, allowed: F64) -> Check {
  // Whatever ties or may be rounding, no peak deflects by more than the check says.
  claim if succeeds {
    every peak in peaks { peak.deflection.value.abs() <= result.deflection.abs() }
  }

  claim if succeeds {
    any peak in peaks { peak.deflection.value.abs() == result.deflection.abs() }
  }

  sizes = peaks.map(peak => peak.deflection.value.abs())
  if not sizes.all(size => (size / allowed).is_finite()) { fail Inaccurate { name: under } }
  largest = sizes.max() else panic("a span has two ends")

  // Rounding mustn't choose a place on a span that's straight, or excuse one that's over its limit.
  may_be_rounding =
    is_acceptable(largest / allowed) and peaks.all(peak => peak.deflection.may_be_rounding())
  chosen = peaks[first_largest(sizes)]
  place = if may_be_rounding { peaks[0] } else { chosen }

  // The first of peaks that tie may be a little smaller, so it gives just the place and the sign.
  deflection = if chosen.deflection.value < 0.0 { -largest } else { largest }
  Check { under, deflection, member: place.member, at: place.at, allowed, may_be_rounding }
}
