// The one failure by which any stage of the fast path stops. It has no reason, and what it means
// depends on the job:
// - In unpacking, the file is damaged, or beyond the fast path's limits. routes.stet hands it to
//   the plain code, which unpacks it or says what's wrong.
// - In packing, only the stages that check the result give up. So the result doesn't unpack to the
//   parcels that were read. That's a bug, and packing.stet panics.
pub data GaveUp {}
