// A paper's impact is its citations divided by the average of its peers, which are the papers of
// the same field and year, itself included. So 1 is average in any field, and at any age.
import ./records { Amount, Citations, Paper }

// Returns each paper's impact, in the same order.
pub fn of_each(papers: [Paper]) -> List<Amount> {
  claim result.size == papers.size
  claim every impact in result { impact >= 0 }
  claim every at, paper in papers {
    is_impact(result[at], paper.citations, peer_count(paper, papers), peer_citations(paper, papers))
  }

  claim every at, paper in papers { result[at].units == billionths(paper, papers) }

  peers = count_peers(papers)
  papers.map(paper => against_peers(paper.citations, peers[peer_key(paper)]))
}

data Peers { papers: Size, citations: Size }

fn peer_key(paper: Paper) -> (Int, Int) { (paper.field_id, paper.published_on.year) }

fn count_peers(papers: [Paper]) -> Map<(Int, Int), Peers> {
  claim every paper in papers {
    result.get(peer_key(paper)) is some(peers)
      and peers.papers == peer_count(paper, papers)
      and peers.citations == peer_citations(paper, papers)
  }

  var peers = Map<(Int, Int), Peers>()
  for at, paper in papers {
    invariant every other in papers {
      so_far = peers.get(peer_key(other)) else Peers { papers: 0, citations: 0 }
      so_far.papers == peer_count(other, papers[..at])
        and so_far.citations == peer_citations(other, papers[..at])
    }

    invariant every other in papers[..at] { peers.has(peer_key(other)) }

    edit group = peers.get_or_insert(peer_key(paper), Peers { papers: 0, citations: 0 })
    group.papers += 1
    group.citations += paper.citations
  }

  peers
}

fn against_peers(citations: Citations, peers: Peers) -> Amount {
  claim is_impact(result, citations, peers.papers, peers.citations)
  claim result.units == rounded(citations, peers.papers, peers.citations)

  if peers.citations == 0 { return 1 }
  Amount.from_ratio(citations * peers.papers, peers.citations, :half_up)
    else panic("an impact is at most the number of peers")
}

// It's citations / (total / count), to the nearest billionth. If nobody has been cited yet, as is
// usual for new papers, each is as good as the average.
spec fn is_impact(impact: Amount, citations: Int, count: Int, total: Int) -> Bool {
  if total == 0 { return impact == 1 }
  -total <= 2 * (impact.units * total - citations * count * 1_000_000_000) <= total
}

// The paper's impact as one number, for other claims to use. A half rounds up.
pub spec fn billionths(paper: Paper, papers: [Paper]) -> Int {
  rounded(paper.citations, peer_count(paper, papers), peer_citations(paper, papers))
}

spec fn rounded(citations: Int, count: Int, total: Int) -> Int {
  if total <= 0 { return 1_000_000_000 }
  (2 * citations * count * 1_000_000_000 + total) / (2 * total)
}

spec fn peer_count(paper: Paper, papers: [Paper]) -> Int {
  papers.count(other => are_peers(paper, other))
}

spec fn peer_citations(paper: Paper, papers: [Paper]) -> Int {
  papers.sum(other => if are_peers(paper, other) { Int(other.citations) } else { 0 })
}

spec fn are_peers(a: Paper, b: Paper) -> Bool {
  a.field_id == b.field_id and a.published_on.year == b.published_on.year
}

// ## Citing more is no advantage
// If the papers of one field and year all get so many times their citations, no impact changes, in
// that field or any other. So the same goes for every weighted credit.
pub proof fn citing_more_changes_nothing(
  before: [Paper],
  after: [Paper],
  sample: Paper,
  times: Int,
) {
  require times >= 1 and after.size == before.size
  require every at, paper in before { is_cited_more(after[at], paper, sample, times) }

  claim every at, paper in before { billionths(after[at], after) == billionths(paper, before) }

  prove every at, paper in before { billionths(after[at], after) == billionths(paper, before) } by {
    peers_cite_more(before, after, paper, after[at], sample, times)
    scaling_keeps_ratio(
      paper.citations,
      peer_count(paper, before),
      peer_citations(paper, before),
      times,
    )
  }
}

spec fn is_cited_more(after: Paper, before: Paper, sample: Paper, times: Int) -> Bool {
  are_peers(after, before)
    and after.citations
      == if are_peers(before, sample) { times * before.citations } else { before.citations }
}

proof fn peers_cite_more(
  before: [Paper],
  after: [Paper],
  was: Paper,
  now: Paper,
  sample: Paper,
  times: Int,
) {
  require after.size == before.size and are_peers(was, now)
  require every at, paper in before { is_cited_more(after[at], paper, sample, times) }

  claim peer_count(now, after) == peer_count(was, before)
  claim peer_citations(now, after)
    == if are_peers(was, sample) {
      times * peer_citations(was, before)
    } else {
      peer_citations(was, before)
    }

  if before.size > 0 {
    peers_cite_more(before[..before.size - 1], after[..after.size - 1], was, now, sample, times)
  }
}

proof fn scaling_keeps_ratio(citations: Int, count: Int, total: Int, times: Int) {
  require times >= 1 and citations >= 0 and count >= 0

  claim rounded(times * citations, count, times * total) == rounded(citations, count, total)
}
