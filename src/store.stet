// A store is a folder with a manifest, a log, sealed segments and a file of withdrawn movements.
//
// Each job has a file in store/. A command gets its Store from `read` or `change` in
// publishing.stet, which is what makes a change safe. The other files work on that open Store, and
// nothing that they write counts until `change` has saved the manifest.
import file_trees
import io
import ./log { Entry }
import ./manifest { Manifest }
import ./movement { Movement, Name, Span, all_time }
import ./order { Order }
import ./outbreak/exposures { Exposures }
import ./outbreak/junctions
import ./outbreak/outbreak { Outbreak }
import ./outbreak/outbreak_search
import ./query { Direction, Query }
import ./segment { Segment }
import ./summary { Summary }
import ./trace/backlog
import ./trace/contacts { Contacts }
import ./trace/search
import ./view { Images, View }
import ./withdrawals { Withdrawals }

part store/publishing
part store/adding, store/withdrawing, store/renaming, store/sealing, store/tracing

pub type Refusal =
  | no_store
  | folder_in_use
  | reference_in_use(Name)
  | unknown_reference(Name)
  | unknown_property(Name)
  | same_name
  | movement_between(reference: Name)

pub fn Refusal.message(self) -> Text {
  match self {
    :no_store => "there's no store in that folder (init creates one)"
    :folder_in_use => "a new store needs an empty folder"
    :reference_in_use(reference) => "two different movements have the reference {reference}"
    :unknown_reference(reference) => "no movement has the reference {reference}"
    :unknown_property(name) => "no movement is from or to {name}"
    :same_name => "the old and new names are the same"
    :movement_between(reference) => "the movement {reference} runs between those two properties"
  }
}

type SegmentLimit = Int where it >= 1

// These affect speed, and never an answer.
pub data Tuning {
  block_size: Size = 64,            // How many movements are in each block of a sealed file.
  max_log_entries: Size = 10_000,   // Every command reads the whole log.
  max_segments: SegmentLimit = 16,  // A trace keeps a file open for each, and searches them all.
}

pub type Store {
  folder: Path,
  pub tuning: Tuning = Tuning {},
  pub readonly manifest: Manifest,
  pub readonly logged: List<Movement>,
}

// A view has its files open, so it stays valid whatever changes follow.
pub fn Store.view(self, order: Order) -> View {
  claim if succeeds {
    result.order == order and result.is_of(@folder, @manifest.segments, @logged)
  }

  View.open(@folder, order, @manifest.segments, @logged)
}

// Checks the sealed files and the withdrawals, and returns how many movements the store has.
// Opening the store has already checked the manifest and the log.
pub fn Store.verify(self) -> Int {
  claim if succeeds {
    every stored in @manifest.segments {
      any Segment.verify(checked, _) returned _ { identical(checked, stored) }
    }
  }

  claim if succeeds { Withdrawals.load(@manifest.withdrawals, _) returned _ }

  for segment in @manifest.segments { segment.verify(@folder) }
  _ = @manifest.withdrawals.load(@folder)
  @logged.size + @manifest.segments.sum(segment => segment.live_count())
}
