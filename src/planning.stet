// Shares out scarce extras among shortages, so that as many animals as possible are accounted for.
// This only proposes, and matching.stet decides.

// A shortage and an extra that may be set against each other, by their places in two lists.
pub data Link { shortage: Size, extra: Size }

type Plan {
  links: List<Link>,
  animals: List<Int>,  // for each link
  missing: List<Int>,  // what's left of each shortage
  spare: List<Int>,    // what's left of each extra
}

// Returns how many animals go along each link, preferring those that come first. Each shortage that
// `goes_first` gets all that it can before the others get any.
pub fn share_out(links: [Link], missing: [Int], spare: [Int], goes_first: [Bool]) -> List<Int> {
  var plan = Plan { links, animals: List.filled(links.size, 0), missing, spare }
  plan.serve(goes_first)
  plan.serve(goes_first.map(is_first => not is_first))
  plan.animals
}

fn Plan.serve(edit self, is_served: [Bool]) {
  for at in 0..@links.size {
    Link { shortage, extra } = @links[at]
    if not is_served[shortage] { continue }
    taken = min(@missing[shortage], @spare[extra])
    @animals[at] += taken
    @missing[shortage] -= taken
    @spare[extra] -= taken
  }

  for shortage in 0..@missing.size {
    while is_served[shortage] and @missing[shortage] > 0 {
      var tried = Set<Size>()
      found = @find(shortage, @missing[shortage], edit tried)
      if found == 0 { break }
      @missing[shortage] -= found
    }
  }
}

// Finds up to `most` more animals for a shortage, and returns how many. They may be taken from
// another shortage, but only if as many are found for that one elsewhere.
// allow(may-not-terminate): each level of the search adds another extra to `tried`.
fn Plan.find(edit self, shortage: Size, most: Int, edit tried: Set<Size>) -> Int {
  for at in 0..@links.size {
    link = copy @links[at]
    if link.shortage != shortage or tried.has(link.extra) { continue }
    tried.add(link.extra)
    found = @free_up(link.extra, most, edit tried)
    @animals[at] += found
    if found > 0 { return found }
  }

  0
}

fn Plan.free_up(edit self, extra: Size, most: Int, edit tried: Set<Size>) -> Int {
  unused = min(most, @spare[extra])
  @spare[extra] -= unused
  if unused > 0 { return unused }

  for at in 0..@links.size {
    link = copy @links[at]
    if link.extra != extra or @animals[at] == 0 { continue }
    replaced = @find(link.shortage, min(most, @animals[at]), edit tried)
    @animals[at] -= replaced
    if replaced > 0 { return replaced }
  }

  0
}
