# Notes

## Open questions about the spec
None.

## Rules that must always hold
1. A paper's credits add up to exactly one.
2. A paper counts once in the laboratory's totals, however many teams, beamlines or years it involves, and under whichever spellings of its DOI it's sent, even at once. The only exception is a duplicate that an early build stored.
3. Output goes to the year of the experiment, and not the year of the paper.
4. An experiment that hasn't had its own allowed time to publish changes no line of any ranking, so it never lowers a beamline's rank.
5. A paper's citations are only compared with papers of the same field and year.
6. An experiment isn't reported as unpublished after a number of years that haven't passed yet.
7. In every ranking, the lines' `expected` adds up to exactly their output by the chosen measure.
8. A beamline that has output, and matches the output per shift of each of its groups, has a `relative` of exactly 1, however new it is or slow its field.
9. A beamline with fewer than `min_shifts` mature shifts in the range of years has no rank, and pushes no other down. The minimum changes the ranks and the order of the lines, and no other figure.
10. Only staff record proposals and shifts, and a scientist links only their own experiments.
11. Only the teams that a paper was recorded with, or that staff have linked to it, can edit it, however experiments move.
12. A paper's entries in `GET /changes` tell its whole story, even when writes race: each `before` is the previous entry's `after`, and the last `after` is the paper as it stands. A paper that was stored before there were entries has them for its later changes only.
13. Only staff can read the entries, and nobody can alter or remove one.
14. Paging through `GET /changes` never skips or repeats an entry, even during writes on several copies of the server. The pages have every change that was answered before the last was asked for, in the order that a later reading shows.
15. A list or a report never answers 200 while ignoring an option that it was sent.

## Other rules

### Reports
- A ranking's range of years chooses which experiments' shifts and credits count. It doesn't change how a paper is divided, or which papers it's compared with.
- A paper counts even if it comes after the allowed time.
- A change to a field's allowed time or to a proposal's field applies at once, to past experiments too.
- An experiment's field is its proposal's. A paper's own field only decides which of the laboratory's papers its citations are compared with, itself included.
- Experiments that have no field form one group for each year.
- Credits, impacts and shares have nine places, and an impact or a weighted credit is rounded to the nearest. A paper's spare billionths go to the experiments that were recorded first. A group's go one each to the beamlines whose shares were rounded down, lowest id first.
- A ranking goes by the score as it's shown, to the nearest millionth, and equal scores share a rank, as in 1, 1, 3.
- The output report leaves out beamlines and years that have no experiments.
- In the progress table, the experiments of 2024 get their one-year step on 2026-01-01, once all of them have had a year. `published_so_far` counts every one with a paper, however recent.
- February 29's anniversary in other years is March 1 for the allowed time, but in the progress table a paper has to be out by February 28.

### Who may do what
- Papers, links and citation counts need no approval. Anyone on a proposal's team can link its experiments to any paper, and whoever records a DOI first sets its details. Staff undo what's false.
- The right to edit a paper is given through a link, to the team of that link's experiment. It's given when the paper is recorded with the link, when staff PUT it, or when that team PUTs it while they can edit the paper. It lasts until the link is removed or given to another team, and only works while the experiment is theirs. So moving an experiment gives its new team no right, and moving it back restores the old team's. A team is one proposal's, so someone who is on two can't pass the right between them.
- Linking, unlinking and deleting go by whose the experiments are now. A scientist can delete a paper if all of its experiments are theirs, even if they can't edit it, and not otherwise.
- A director who asks for another team's link gets 403, or 200 if the link is already there. Neither changes anything.
- An experiment's proposal, field and shifts are private to its team. Once it has a paper, everyone sees its beamline and year, and that paper's editors may work out the day on which its latest experiment ended. Any scientist can tell which ids of experiments exist.

### Records
- An experiment is one proposal's visit to one beamline, and its year is the year in which it ended. A proposal has at most one on a beamline that ends on a given day.
- Shifts are whole, from 1 to 10,000 for an experiment. A visit that got no beam isn't recorded.
- Dates run from 1900 to today, and today is in UTC.
- A paper has one field, from the list that staff keep, and up to 10,000,000 citations. Its count is 0 if it's left out.
- A team has at most 500 members. Any account can be on one, whatever its role.
- A paper's last link can't be removed, nor an experiment that has a paper, nor any beamline, field or proposal.
- Every request that changes what `GET /papers/:id` shows adds exactly one entry to `GET /changes`. One that's refused, is answered again by its idempotency key, or leaves the paper showing what it did adds none. Entries outlast their paper, and there's no limit on how many there are.
- A DOI has up to 300 ASCII characters: `10.`, groups of digits with single full stops between them, a slash, and then more than just full stops, commas, semicolons and slashes. Anything else gets 400, even in `?doi=`, though an old paper keeps such a DOI through other corrections. A link's `?query` or `#fragment` is dropped, but a `#` straight after `;2-` is kept, since some old DOIs end that way. A DOI is stored and shown in lower case with its ending, and may be corrected to another spelling of itself. Duplicates that an early build stored each count as a paper until they're deleted, and `?doi=` lists them all. Each can be corrected, but not to exactly the other's DOI, which gets 409.
- Names and codes that an early build stored twice stay. Either record can be corrected, or given a new name, but changing it to another spelling of the name that they share gets 409.
