// The songs that others have replaced, which are kept so that they can be brought back.
import json { Json }
import ./grooves { Groove }
import ./song { Song }

const most_songs = 20

// How one song comes to follow another. A groove or Clear makes a `fresh_beat`.
pub type Change = ordinary | fresh_beat | linked_song | earlier_song

// Whether the saved song is listed when `next` takes its place.
pub fn is_listed(saved: Song, next: Song, change: Change) -> Bool {
  // A song that's replaced loses neither its kit, its drummer nor a beat of one's own.
  spec is_own_beat = saved.pattern.hits.size > 0
    and every groove: Groove { saved.pattern != groove.pattern() }
  spec would_be_lost = is_own_beat or saved.kit != next.kit or saved.drummer != next.drummer
  claim if change == :fresh_beat and saved != next { result == would_be_lost }
  claim if change is :linked_song | :earlier_song { result == (saved != next) }
  claim if change == :ordinary { not result }

  if change == :ordinary or saved == next { return false }
  if change != :fresh_beat or saved.kit != next.kit or saved.drummer != next.drummer { return true }
  saved.pattern.hits.size > 0 and not Groove.all.any(groove => saved.pattern == groove.pattern())
}

// `code` is from song_code.stet, and is the same for equal songs.
pub data Entry { key code: Text, listed_at: Moment }
Entry is Json

// The latest comes first.
pub type Songs { pub readonly entries: List<Entry> }
  // Each song is listed once.
  // allow(slow-guard): `add` keeps 21 entries at most.
  claim every later in 0..@entries.size {
    every sooner in 0..later { @entries[sooner].code != @entries[later].code }
  }

pub Songs is Json

pub fn Songs.new() -> Songs { Songs { entries: [] } }

// Puts a song at the top. `successor` is the code of the one that replaced it, whose own entry
// stays even if the list is full, since that may be the entry that was just chosen.
pub fn Songs.add(edit self, entry: Entry, successor: Str) {
  claim @entries.first() == entry
  claim every kept in @entries { kept == entry or (old @entries).has(kept) }

  // Any other song goes down by one place at most, so it takes 20 to push one out from the top.
  claim every place, other in old @entries {
    if place < 19 and other.code != entry.code {
      @entries.get(place) == other or @entries.get(place + 1) == other
    }
  }

  // A song that's listed again pushes none of the latest 20 out.
  claim every from, same in old @entries {
    every place, other in old @entries {
      if same.code == entry.code and from < place < 20 { @entries.get(place) == other }
    }
  }

  claim every chosen in old @entries {
    if chosen.code == successor and chosen.code != entry.code { @entries.has(chosen) }
  }

  claim @entries.size <= 20 or (@entries.size == 21 and @entries[20].code == successor)

  if @entries.find_where(it => it.code == entry.code) is some(index) { _ = @entries.remove(index) }
  @entries.insert(0, entry)
  if @entries.size <= most_songs { return }
  spared = @entries[most_songs..].first_where(it => it.code == successor)
  @entries.truncate(most_songs)
  if spared is some(last) { @entries.push(last) }
}
