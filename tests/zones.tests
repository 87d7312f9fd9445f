// Limits the time and memory of each call on a card whose labels are scattered over zones.

import boxmap { BoxMap, Side }
import tasks
import /test/share/helpers { tens, zoned_card }

const region_count = 2000
const band_count = 30

type Call =
  | assign
  | erase
  | erase_many
  | update
  | update_each
  | overlay
  | combine
  | differences
  | gaps
  | fix
  | reorder

// Returns a number of boxes, so that the call has an outcome.
fn Call.made_on(self, original: BoxMap<Int>) -> Int {
  var card = copy original
  everything: List<Side> = [:all, :all, :all]
  one_region: List<Side> = [:all, :all, :labels(["000007"])]
  match self {
    :assign => card.assign(one_region, -1)
    :erase => card.erase(one_region)
    :erase_many =>
      card.erase([:all, :all, :labels(List.filled_by(region_count / 2, n => (n * 2).zero_pad(6)))])
    :update => card.update(everything, rate => try rate + 1)
    :update_each => for n in 0..band_count * band_count {
      card.update([tens(n / band_count), tens(n % band_count), :labels(["000007"])], rate => rate)
    }
    :overlay => card.overlay(everything, BoxMap.new(card.dimensions, size_limit: 0))
    :combine => card.combine(everything, original, (a, b) => try a + try b)
    :differences => {
      card.rename_label("region", "000007", "last")
      return original.differences(card).size
    }
    :gaps => return card.gaps_in([
      :numbers(0, band_count * 10 - 1),
      :numbers(0, band_count * 10),
      :all,
    ]).size
    :fix => return card.fix("region", :label("000007")).size()
    :reorder => {
      var turned = BoxMap<Int>.new(card.dimensions.reversed(), size_limit: 100_000)
      turned.overlay(everything, original)
      card.overlay(everything, turned)
    }
  }

  card.size()
}

// A list of the regions for each day and weight would take over 40 MB.
test "slices that group their labels alike share the work and the memory of any call" {
  set_time_limit(120s)
  card = zoned_card(
    band_count,
    band_count,
    region_count,
    zone_count: 3,
    size_limit: 10_000,
    has_exceptions: each(false, true),
  )
  call = each(Call.all)
  limits = tasks.Limits {
    cpu: :total(if call == :update_each { 10s } else { 1s }),
    memory: 8 << 20,
  }

  expect tasks.isolated(limits, () => call.made_on(card)) > 0
}
