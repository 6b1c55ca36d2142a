// The batches that an originator has recorded for one settlement day, in the order recorded.
import ./originator { Reference }
import ./pool { Run }

// The runs are those that the clerk was shown, in the same order.
pub data SentBatch { runs: List<Run>, reference: Reference? = none } where not runs.is_empty()
