// How closely a pass is searched.
//
// A range that's stretched resends good blocks, which saves space and spends capacity. Whether that
// pays depends on the gaps still to come, so drafts are sorted into bands by how much they resend,
// and each band keeps its own best. With a band for every count nothing is lost, and a small pass
// can afford that. A large one gets wider bands, and the drafts in each pay a price for what they
// resend.
import ../limits { Limits }
import ./gaps { Gap }
import ./pricing

// The search's work grows with gaps times messages times message bytes times bands. This much takes
// a few seconds at worst.
pub const default_effort = 16_000_000
pub const least_effort = 0  // This gets the fewest bands, and thins their drafts at every gap.
const min_bands = 4
const max_wide_bands = 200  // If a search can't be exact, more than this gain next to nothing.

pub type Effort = Int where 0 <= it <= default_effort  // Tests use less, to get wide bands.
pub type BandWidth = Int where it >= 1

// How drafts compete. The price is that of a good block, in missing blocks.
pub data Bands { width: BandWidth, price: F64 }

// The first `required` gaps come before all the rest, whatever they cost.
pub fn Bands.of(gaps: [Gap], required: Size, limits: Limits, effort: Effort) -> Bands {
  claim limits.capacity <= result.width * default_effort
  claim is_affordable(result.width, gaps.size, limits)

  width = band_width_for(gaps.size, limits, effort)
  price = pricing.good_block_price(gaps.map(gap => gap.span), required, limits)
  Bands { width, price }
}

pub fn Bands.are_exact(self) -> Bool { @width == 1 }

fn band_width_for(gap_count: Size, limits: Limits, effort: Effort) -> BandWidth {
  claim limits.capacity <= result * default_effort
  claim is_affordable(result, gap_count, limits)

  // One gap may only be the second half of another, so with several messages it isn't counted.
  rounds = max(max(gap_count, 1), (gap_count - 1) * limits.messages)
  bands = max(effort / rounds / limits.message_bytes, min_bands)
  if limits.capacity <= bands { 1 } else { limits.capacity.ceil_div(min(bands, max_wide_bands)) }
}

// Bands this wide keep a search of this many gaps within the effort, or else are the fewest.
pub spec fn is_affordable(band_width: Int, gap_count: Int, limits: Limits) -> Bool {
  rounds = max(max(gap_count, 1), (gap_count - 1) * limits.messages)
  band_width >= 1
    and limits.capacity.ceil_div(band_width)
      <= max(default_effort / rounds / limits.message_bytes, min_bands)
}
