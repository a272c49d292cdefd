// For 23 hours after a reply is lost, Stet takes the same call from the same button for another try
// at that one. It gives the old answer and does nothing, even if the change has since been undone.
//
// So a mutation whose change can be undone takes a Press, which the server doesn't read. The page
// passes `Press()`, which makes each press a different call. Its own retries of one press are still
// the same call, and are saved once.
pub data Press { number: Int }

pub fn Press.new() -> Press { Press { number: Random.below(1 << 50) } }
