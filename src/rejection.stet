// Why a request was rejected. The client gets "ERR" and the case's name.
pub type Rejection =
  | unknown     // There's no such command, or not for this kind of client.
  | bad         // An argument is malformed or out of range, or there are too many or too few.
  | missing     // There's no such team, entry or file.
  | late        // The deadline has passed.
  | quota       // The team would have too many entries, pieces or bytes, or the event orders.
  | unlisted    // The piece isn't on any list that the team registered in time.
  | mismatch    // The bytes don't have the piece's checksum.
  | grace_over  // The team's grace has run out.
  | replaced    // While this PUT was queued, the team sent another, or anything behind it.
                // Or while this SLOTS waited for turns to end, another number was set.
  | turn_over   // The piece took too long, or the team sent another PUT during it.
  | incomplete  // The entry lacks some pieces, so its files can't be fetched.
