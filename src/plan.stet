// The district's one channel plan. Only this module changes it.
import error
import server/store
import ./channels { Channels }

// `revision` goes up with every change to the plan. Each part of the plan records the revision in
// which it last changed, which shows whether an offline edit or a repair knew of that change.
pub type Plan {
  pub readonly revision: Int = 0,
  pub readonly channels: Channels = [],
  pub readonly channels_revision: Int = 0,
}

pub Plan is store.Tables

pub fn Plan.new() -> Plan { Plan {} }

fn Plan.next_revision(edit self) -> Int {
  @revision += 1
  @revision
}

pub fn Plan.set_channels(edit self, take new_channels: Channels) {
  if channels.has_duplicates(new_channels) {
    fail error.bad_request("a channel is listed twice at one width", code: "duplicate_channel")
  }

  if new_channels == @channels { return }
  @channels = new_channels
  @channels_revision = @next_revision()
}
