# Reviews

## 2027-01-08, of bcd08c6

I tried the built page in Chromium: renames, repeated report numbers, two tabs, odd dates, 18 odd pastes, broken files, full storage, New with Undo and Open, and the annex under its print styles. On 100 generated families, each with one rename, a separate model of the rules agreed on the declared models, the number of retests, the refusals and what was saved. With 100 models and 396 reports, each screen took under a second. With 12 models at 32 builds in each of 15 tests, the slowest took 4.5 s.

Each case below starts from the example.

### Bugs, worst first

**1. A rename can leave a failure behind without asking about it, so failed lamps are declared.**

- Input: Add a failure F1 of Immunity on A-200, issued today, with the supply typed as "ps 18", and accept the question. A-200, A-201 and A-210 rightly come off. Use Replace a part to change "PS-18" to "PS-18E". Then bring the reports along, as README.md suggests, by renaming "PS-18" to "PS-18E".
- Right answer: The three stay off, or the page first says that F1 would stop counting. README.md says that a failure on "ps 18" counts against "PS-18" until it's withdrawn, and that a rename asks before it stops. The same rename does ask about F1 if Replace a part isn't used first.
- What it did: It asked only whether the two are the same part, and promised that "a result on either would count for both". It never mentioned F1. After a yes, the three are declared, and the annex cites IMM-302, which F1 had overturned.
- With no question about the rename at all: Add a failure of Immunity on A-300, issued today, with "PS-30 Rev A". Rename "PS-30 rev A" to "PS-30/1", and then replace "PS-30 rev B" with "PS-30/1". A-300, A-301 and A-310 are declared. Without the rename, going back to "PS-30 rev A" rightly leaves them off.

**2. A repeated report is accepted if a dash or an invisible character differs, and then outlives the report's withdrawal.**

- Input: Add a pass of Immunity on A-100, with the parts that the form fills in, numbered "IMM-301" with a no-break hyphen (U+2011), as a PDF may give it. Then withdraw the example's IMM-301. It's the same with a plain number and that hyphen in "A-100". An en dash in the model's name, or a zero-width space after the number, is accepted too.
- Right answer: The second entry is refused, as "imm-301" on "a-100" is. The ticket refuses any repeat in which no part differs, and README.md says that names which look the same are one name. The withdrawal then takes off A-100, A-101, A-110 and A-111.
- What it did: It saved with no question. After the withdrawal all four are still declared, and the annex cites IMM-301 for them. In the ticket's case 7, a third N1 with "PS-16" saves too, if "A-100" has that hyphen.

**3. Replace a part closes as if it had saved, when another tab has renamed the old part.**

- Input: Fill in Replace a part, from "Dimmer D2" to "Dimmer D3". In a second tab, rename "Dimmer D2" to "DB-200". Press Save in the first.
- Right answer: A refusal, as other forms give when another tab has changed their entry. The board has changed, so A-200, A-201 and A-210 have to come off.
- What it did: Old part went blank, and the form said "It's in ." Save closed it with no message and changed nothing, so the three stay declared on the old board. Rename a part also closes without a word, after saying "0 models and 0 reports".

### For the owner to decide

I saw each of these. They follow the rules as written, or may be deliberate, but could hurt.

- **Should withdrawing one entry of a report number point out its others?** Enter IMM-301 again on A-100 with the finish "white", for "White". It saves with no question, though the finish doesn't affect Immunity. Withdraw either entry, and the annex still cites IMM-301 for four lamps. The two rows look alike in Reports.
- **Should a repeat be noticed after its model is renamed?** Rename the model A-100 to A-100X, and IMM-301 can be entered again for it with the same parts.
- **Should a failure on a part that no model has always be questioned?** One on "A200" with the supply "PS-81" saves with no question, and takes nothing off. On "A-200" with "N/A", "T.B.D." or "PS_18", it's asked about, and then takes nothing off.
- **Is the advice right when a rename is refused?** Mending that "PS-81" by a rename is refused, with "Choose another name, or use Replace a part". Neither makes the failure count. The report has to be edited.
- **Should a paste refuse a cell that runs over several rows?** Paste the supplies `PS-99`, `"` and `"`, as ditto marks, for A-100, A-101 and A-110, with tabs. The two marks are read as quotes. A-101's supply becomes "A-110", and A-110 stays declared on PS-12, with no question.
