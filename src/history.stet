// The batches that an originator has recorded for one settlement day, in the order recorded.
import ./originator { Reference }
import ./pool { Run }

// The runs are those that the clerk was shown, in the same order.
pub data SentBatch { runs: List<Run>, reference: Reference? = none } where not runs.is_empty()

// Returns the index of the batch that has this reference.
pub fn find_reference(batches: [SentBatch], reference: Reference) -> Size? {
  claim (result is none) == batches.all(sent => sent.reference != reference)
  claim if result is some(at) { at < batches.size and batches[at].reference == reference }

  batches.find_where(sent => sent.reference == reference)
}
