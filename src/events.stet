// What has lately happened to posts, in order. An event is added in the change that causes it, so
// no reader hears of something that isn't on disk, and none misses something that is.
import server/store
import ./names { Name }
import ./posts { PostId }

// How far a session may fall behind the whole site.
pub const max_backlog = 20_000

pub type Event = published(id: PostId) | reposted(id: PostId, by: Name) | deleted(id: PostId)

// The events aren't saved, since no session outlives the process.
pub type EventLog {
  recent: store.Table<Int, Event, store.Unsaved> = store.Table(),
  pub readonly end: Int = 0,  // The position of the next event.
}

pub EventLog is store.Tables

pub fn EventLog.new() -> EventLog { EventLog {} }

// This log is `before` with one more event. It has forgotten only the one that's 20,000 behind.
pub spec fn EventLog.extends(self, before: EventLog, event: Event) -> Bool {
  @end == before.end + 1 and every position: Int {
    @row(position)
      == if position == before.end {
        some(event)
      } else if position == before.end - 20_000 {
        none
      } else {
        before.row(position)
      }
  }
}

pub fn EventLog.add(edit self, take event: Event) {
  claim @extends(old self, event)

  @recent.remove(@end - max_backlog)
  @recent.put(@end, event)
  @end += 1
}

pub spec fn EventLog.row(self, position: Int) -> Event? { @recent.row(position) }

// Returns none if the event has been forgotten, or hasn't happened yet.
pub fn EventLog.at(self, position: Int) -> Event? { @recent.get(position) }
