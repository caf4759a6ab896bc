# Reviews
Each is about the commit that it names. Their three bugs have since been mended, and the owner has answered their questions: the options in 3 and 11 now get 400, the right in 9 stays with the team that it was given to, and the rest stay as they were.

## 2027-01-08, at af8a331
Two small bugs, both only in a database that was written before ddd2b87. None was found in a new database.

### What was tried
All of it went through `stet run`, over HTTP.
- 200 rankings with drawn options, and the progress table, against a separate model in exact fractions. The dates included February 29, 1900, and anniversaries today and tomorrow. All agreed.
- Odd queries, dates, numbers, names, titles, DOIs and PATCH bodies. Reads and writes with no token, a wrong one, another scientist's and a director's.
- Repeats with idempotency keys, and 32 callers at once: the same DOI, a paper's last two links, a delete against a link, and a new paper against a corrected date. A restart amid 3,000 writes, which were then all sent again. Nothing was lost or doubled, and `/changes` told each paper's whole story.
- 1,000 papers that each have 500 experiments, where a report took 0.3 s at most, and a team of 500. Paging through `/changes` during writes missed no entry. With 16 writers, one write in 3,000 got 503.
- Upgrading a database that 37514bd wrote.

### Bugs
For both, run 37514bd, send the first requests as staff, and then start today's program on that database. The `\u` escapes are JSON's.

1. **A name that was stored before the upgrade can be recorded again.**
   - Input: before, `POST /fields` with the names `"Mo\u0308ssbauer"` and `"Straße"`. After, the same with `"M\u00f6ssbauer"` and `"STRASSE"`.
   - Right answer: 409 `name_taken` for each. NOTES.md says that names are unique whatever their case, and however an accent is typed, and makes no exception for old ones. Two copies of a field divide the papers and experiments that should be compared.
   - What it did: 201 for each, so there are two fields that both read "Mössbauer".
2. **An old proposal's field or team can't be changed, if another has its code in another spelling.**
   - Input: before, `POST /proposals` with the codes `"\u00c9-1"` and `"E\u0301-1"`, which both got 201. After, `PATCH /proposals/2` with `{"field_id": 1}`, or with `{"team": [1]}`.
   - Right answer: 200, with its code as it was. README.md says that a PATCH keeps whatever it leaves out.
   - What it did: 409 `{"error": "it already exists"}`, which doesn't say what exists. It only works if the code is changed too.

### For the owner to decide
Each was seen, and none breaks a rule in NOTES.md.
1. **Should recent shifts count towards `min_shifts`?** A beamline with 2 mature shifts and 500 recent ones has no rank at `?min_shifts=20`, though the ticket says "delivered". This is the open question in NOTES.md. Counting them would let a recent experiment lower another beamline's rank.
2. **Should rounding be able to break a tie?** It can, by either score:
   - Three beamlines each have one experiment of 128 shifts, and three papers each use all three. They rank 1, 2 and 2, with a `per_shift` of 0.007813, 0.007812 and 0.007812. Each has exactly 1/128.
   - A, B and C each have 10 shifts in one group. A and B each have a paper with 1 citation, and those papers' only other peer, from another group, has 1,200. By `relative`, B ranks 1 with 1.500000, and A ranks 2 with 1.499999.
3. **Should a query option that a report doesn't have get 400?** It's ignored, though an unknown name in a body is refused. `/reports/ranking?field_id=1` ranks all fields, `/reports/output?from_year=2021` includes 2020, and a mistyped `?min_shift=5` sets no minimum. A director could take any of those for what they asked.
4. **Should `/changes` show who gave a team the right to edit a paper?** Bob links to Ann's paper, and gets 403 for setting its citations to 0. Staff send the same PUT, which adds no entry and changes nothing that the paper shows. Bob's PATCH now gets 200.
5. **Should it show corrections to experiments?** Staff move an experiment to another beamline, which moves its papers' credit and changes the ranks, with no entry.
6. **Should `min_shifts` also apply to the shifts that a beamline is compared with?** A beamline with 900 shifts and one paper, alone in its group, ranks 1 by `relative`, and its `shifts_alone` of 900 warns of that. One shift on another beamline in that group takes `shifts_alone` to 0, while `relative` is 1.001111 and still says almost nothing. That's so even when the other is too small to be ranked.
7. **Should names with invisible characters be refused?** `"Caf\u200bé"` is accepted beside `"Café"`, and so is a name that's only `"\u200b"`.

## 2027-01-08, second review, at 0076f6b
One bug, in a new database: paging through `/changes` during writes can skip an entry. The two bugs above are still open, since no code has changed.

### What was tried
This looked where the first review didn't. It went over HTTP, to `stet run` and to built copies on its Postgres.
- Paging through `/changes` with a page that ends amid writes, of both large papers and small ones.
- Two copies of the server on one database, with 100 rounds of each race: two spellings of a DOI, two corrections to one DOI, one idempotency key, two PATCHes of a proposal or an experiment, two new tokens, and deleting an experiment against linking it. All came out right.
- Crashing Postgres three times amid 1,200 keyed writes, which were sent again after a 503. Each paper and its entry was stored once.
- ac5a86e running beside today's build. Its PATCHes kept fields' allowed times and proposals' fields.
- Up to 40 scientists writing their own papers at once, with no request refused.
- 500,000 experiments on 500 beamlines in 250 fields, where a report took 2 s at most. With 48 reports at once, all were answered, and a write waited up to 5 s. A scientist on 50,000 teams waited half a second at most.
- The right to edit as experiments move and links go, probing for another team's dates, one key used by two accounts, empty and repeated query options, and more spellings of DOIs.

### Bug
1. **Paging through `GET /changes` can skip an entry, with no warning, if a page is read during writes.**
   - Input: Ann's team has 500 experiments, and Bob's has one.
     1. Bob records paper 1 and corrects its citations 98 times, which makes 99 entries.
     2. Ann sends `POST /papers` with all 500 experiments, which will be paper 2.
     3. About 6 ms later, before she has her reply, Bob corrects his citations twice more, and then staff read `GET /changes`.
     4. Ann gets 201, and then corrects her paper's citations.
     5. Staff read `GET /changes?after=…`, with the first page's `next`.
   - Right answer: the two pages hold all 103 entries, with paper 2's `recorded` before its `corrected`. README.md says that the list has every change, oldest first. Rule 8 in NOTES.md says that a paper's entries tell its whole story, even when writes race.
   - What it did: the first page ended with the ids 98, 99 and 101, and the second had 102 and 103, and no `next`. Entry 100, Ann's `recorded`, was on neither. So paper 2's story begins with a correction, and doesn't say who recorded it. The entry is stored, and reading again from the start or by `?paper_id=2` shows it. But anyone who exports the list, or carries on from their last `next`, never gets it.
   - How often: in 4 of 10 new databases, with delays of 6 to 14 ms. In a like test with drawn delays, 29 of 50 tries lost the entry of a paper with 500 experiments, and 8 of 50 with 100. It's rare with small papers: a reader that kept up with 3 to 8 writers of papers with 1 to 20 experiments missed 2 entries in about 140,000.

### For the owner to decide
Each was seen. They're numbered on from the first review's.

8. **Should one citation be able to turn the default ranking over?** A and B each have 10 mature shifts. A has nine papers and B one, all in one field, four days old and uncited. A ranks 1 with 0.900000, and B 2 with 0.100000. B's paper gets one citation, and now B ranks 1 with 1.000000, while A has 0.000000. A's team then moves an uncited paper to a field that has no others that year, and A rises to 0.100000. That all follows NOTES.md, but it can happen in any year's first months, or in a small field.
9. **Should the right to edit a paper go with an experiment that staff move?** Ann records a paper on experiments 1 and 2. Staff move experiment 2 to Bob's proposal, and he can now set the paper's citations to 0. If he links an experiment of his own before they move it back, he keeps that right, though the paper wasn't recorded with his team and staff didn't make that link. No reply shows who has the right.
10. **Should a team keep that right while it still has a link?** Bob links experiments 3 and 4 to Ann's paper, and staff PUT the link to 3, which lets him edit. He removes that link alone, and his next PATCH gets 403.
11. **Should an empty filter get 400?** It's taken as no filter, though an empty `min_shifts` or `rank_by` is refused. `/papers?doi=` lists every paper, so a script that looks up a blank DOI and links to the first result takes credit from a stranger's paper. `/reports/progress?field_id=` gives the table for all fields, and doesn't say so.
12. **Should an idempotency key last more than a day?** README.md gives no limit, but the server library's is a day. With the stored key made 25 hours older in the database, the same `POST /accounts` made a second account.
