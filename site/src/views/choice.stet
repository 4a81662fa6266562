// One item of a list that may change while it's open. It's the first one at the start, and whenever
// the chosen one goes. Either way it then stays chosen for as long as it's listed.
pub helper choice_of<T: Equal + Copy + Owned>(items: List<T>) {
  var kept = items[0]
  pub live chosen: T = if items.has(@kept) { @kept } else { items[0] }

  task keep_replacement {
    restart on @chosen

    @kept = @chosen
  }

  pub fn choose(item: T) { @kept = item }
}
