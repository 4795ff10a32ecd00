// The network as of one version. Moving to another only visits what the commits between affected.
import ./history { History, Inconsistent, Version }
import ./network { Network }
import ./survey { Change, Survey }

// So that all views share their ids, the network also has the sites of later versions, unwired.
pub type View { pub readonly network: Network, pub readonly version: Version }

pub fn View.new() -> View { View { network: Network(), version: 0 } }

pub fn View.move_to(edit self, history: History, version: Version) {
  require version <= history.latest()

  for site in history.sites[@network.sites.size..] { @network.add_site(site.kind) }
  survey = Survey(@network, Change { wires: history.wires_changed(@version, version) })
  if survey.fault() is not none { fail Inconsistent { version } }
  @network.install(survey.sites)
  @version = version
}
