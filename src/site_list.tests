type Name = a | b | c | d | e
type Step = set(Name, load: u8) | remove(Name)

test "a site list agrees with a plain list" (steps: List<Step>) {
  var sites = SiteList(), model = List<NewSite>()
  for step in steps {
    match step {
      :set(name, load) => {
        sites.set(name.name, :home(load))
        site = NewSite { name: name.name, kind: :home(load) }
        if model.find_where(other => other.name == site.name) is some(at) {
          model[at] = site
        } else {
          model.push(site)
        }
      }
      :remove(name) => {
        sites.remove(name.name)
        model.retain(site => site.name != name.name)
      }
    }

    expect sites.filter(_ => true) == model
    expect sites.find_map(site => some(copy site)) == model.first()
    for name in Name.all {
      expect sites.get(name.name) == model.first_where(site => site.name == name.name)?.kind
    }
  }
}
