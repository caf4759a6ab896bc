# Reviews

## 2027-01-08, at af8a331
Two small bugs, both only in a database that was written before ddd2b87. None was found in a new database.

### What was tried
All of it went through `stet run`, over HTTP.
- 200 rankings with drawn options, and the progress table, against a separate model in exact fractions. The dates included February 29, 1900, and anniversaries today and tomorrow. All agreed.
- Odd queries, dates, numbers, names, titles, DOIs and PATCH bodies. Reads and writes with no token, a wrong one, another scientist's and a director's.
- Repeats with idempotency keys, and 32 callers at once: the same DOI, a paper's last two links, a delete against a link, and a new paper against a corrected date. A restart amid 3,000 writes, which were then all sent again. Nothing was lost or doubled, and `/changes` told each paper's whole story.
- 1,000 papers that each have 500 experiments, where a report took 0.3 s at most, and a team of 500. Paging through `/changes` during writes missed no entry. With 16 writers, one write in 3,000 got 503.
- Upgrading a database that 37514bd wrote.

### Bugs
For both, run 37514bd, send the first requests as staff, and then start today's program on that database. The `\u` escapes are JSON's.

1. **A name that was stored before the upgrade can be recorded again.**
   - Input: before, `POST /fields` with the names `"Mo\u0308ssbauer"` and `"Straße"`. After, the same with `"M\u00f6ssbauer"` and `"STRASSE"`.
   - Right answer: 409 `name_taken` for each. NOTES.md says that names are unique whatever their case, and however an accent is typed, and makes no exception for old ones. Two copies of a field divide the papers and experiments that should be compared.
   - What it did: 201 for each, so there are two fields that both read "Mössbauer".
2. **An old proposal's field or team can't be changed, if another has its code in another spelling.**
   - Input: before, `POST /proposals` with the codes `"\u00c9-1"` and `"E\u0301-1"`, which both got 201. After, `PATCH /proposals/2` with `{"field_id": 1}`, or with `{"team": [1]}`.
   - Right answer: 200, with its code as it was. README.md says that a PATCH keeps whatever it leaves out.
   - What it did: 409 `{"error": "it already exists"}`, which doesn't say what exists. It only works if the code is changed too.

### For the owner to decide
Each was seen, and none breaks a rule in NOTES.md.
1. **Should recent shifts count towards `min_shifts`?** A beamline with 2 mature shifts and 500 recent ones has no rank at `?min_shifts=20`, though the ticket says "delivered". This is the open question in NOTES.md. Counting them would let a recent experiment lower another beamline's rank.
2. **Should rounding be able to break a tie?** It can, by either score:
   - Three beamlines each have one experiment of 128 shifts, and three papers each use all three. They rank 1, 2 and 2, with a `per_shift` of 0.007813, 0.007812 and 0.007812. Each has exactly 1/128.
   - A, B and C each have 10 shifts in one group. A and B each have a paper with 1 citation, and those papers' only other peer, from another group, has 1,200. By `relative`, B ranks 1 with 1.500000, and A ranks 2 with 1.499999.
3. **Should a query option that a report doesn't have get 400?** It's ignored, though an unknown name in a body is refused. `/reports/ranking?field_id=1` ranks all fields, `/reports/output?from_year=2021` includes 2020, and a mistyped `?min_shift=5` sets no minimum. A director could take any of those for what they asked.
4. **Should `/changes` show who gave a team the right to edit a paper?** Bob links to Ann's paper, and gets 403 for setting its citations to 0. Staff send the same PUT, which adds no entry and changes nothing that the paper shows. Bob's PATCH now gets 200.
5. **Should it show corrections to experiments?** Staff move an experiment to another beamline, which moves its papers' credit and changes the ranks, with no entry.
6. **Should `min_shifts` also apply to the shifts that a beamline is compared with?** A beamline with 900 shifts and one paper, alone in its group, ranks 1 by `relative`, and its `shifts_alone` of 900 warns of that. One shift on another beamline in that group takes `shifts_alone` to 0, while `relative` is 1.001111 and still says almost nothing. That's so even when the other is too small to be ranked.
7. **Should names with invisible characters be refused?** `"Caf\u200bé"` is accepted beside `"Café"`, and so is a name that's only `"\u200b"`.
