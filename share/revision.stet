// A quote's revisions, and which of them the quote shows.
import ./offer { Offer }

pub data Revision { number: Int, offer: Offer }

// This borrows its offer, so that the list of quotes doesn't copy each one's lines.
pub data ShownRevision { number: Int, offer: read Offer }

// The revision that was won, or else the latest. A quote's screen, the list and the totals all
// show this one.
pub fn shown_revision(won_earlier: Revision?, latest: Int, latest_offer: Offer) -> ShownRevision {
  if won_earlier is some(won) {
    return ShownRevision { number: won.number, offer: won.offer }
  }

  ShownRevision { number: latest, offer: latest_offer }
}
