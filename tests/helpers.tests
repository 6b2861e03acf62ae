// What several of the test files here share.
import tickid { Id, Layout, Lead, ReservingGenerator }

// Starts a reserving worker from its saved mark, or as new if it has none.
pub fn start_reserving<Kind>(
  layout: Layout,
  worker: Int,
  saved: Id<Kind>?,
  span: Duration,
  max_lead: Lead? = none,
) -> ReservingGenerator<Kind> {
  match saved {
    some(mark) => ReservingGenerator.resume(layout, worker, mark, span, max_lead)
    none => ReservingGenerator<Kind>.new(layout, worker, span, max_lead)
  } catch _ {
    panic("its number and span are good, and the mark is its own")
  }
}
