# Reviews

The six bugs below have been fixed. On the ten questions, the owner has decided that the behavior stands, except that a rename to another part's name is now refused, with advice to mend the slip in its own form. README.md's Limits has those that could leave a lamp wrongly declared.

## 2027-01-08, of bcd08c6

I tried the built page in Chromium: renames, repeated report numbers, two tabs, odd dates, 18 odd pastes, broken files, full storage, New with Undo and Open, and the annex under its print styles. On 100 generated families, each with one rename, a separate model of the rules agreed on the declared models, the number of retests, the refusals and what was saved. With 100 models and 396 reports, each screen took under a second. With 12 models at 32 builds in each of 15 tests, the slowest took 4.5 s.

Each case below starts from the example.

### Bugs, worst first

**1. A rename can leave a failure behind without asking about it, so failed lamps are declared.**

- Input: Add a failure F1 of Immunity on A-200, issued today, with the supply typed as "ps 18", and accept the question. A-200, A-201 and A-210 rightly come off. Use Replace a part to change "PS-18" to "PS-18E". Then bring the reports along, as README.md suggests, by renaming "PS-18" to "PS-18E".
- Right answer: The three stay off, or the page first says that F1 would stop counting. README.md says that a failure on "ps 18" counts against "PS-18" until it's withdrawn, and that a rename asks before it stops. The same rename does ask about F1 if Replace a part isn't used first.
- What it did: It asked only whether the two are the same part, and promised that "a result on either would count for both". It never mentioned F1. After a yes, the three are declared, and the annex cites IMM-302, which F1 had overturned.
- With no question about the rename at all: Add a failure of Immunity on A-300, issued today, with "PS-30 Rev A". Rename "PS-30 rev A" to "PS-30/1", and then replace "PS-30 rev B" with "PS-30/1". A-300, A-301 and A-310 are declared. Without the rename, going back to "PS-30 rev A" rightly leaves them off.

**2. A repeated report is accepted if a dash or an invisible character differs, and then outlives the report's withdrawal.**

- Input: Add a pass of Immunity on A-100, with the parts that the form fills in, numbered "IMM-301" with a no-break hyphen (U+2011), as a PDF may give it. Then withdraw the example's IMM-301. It's the same with a plain number and that hyphen in "A-100". An en dash in the model's name, or a zero-width space after the number, is accepted too.
- Right answer: The second entry is refused, as "imm-301" on "a-100" is. The ticket refuses any repeat in which no part differs, and README.md says that names which look the same are one name. The withdrawal then takes off A-100, A-101, A-110 and A-111.
- What it did: It saved with no question. After the withdrawal all four are still declared, and the annex cites IMM-301 for them. In the ticket's case 7, a third N1 with "PS-16" saves too, if "A-100" has that hyphen.

**3. Replace a part closes as if it had saved, when another tab has renamed the old part.**

- Input: Fill in Replace a part, from "Dimmer D2" to "Dimmer D3". In a second tab, rename "Dimmer D2" to "DB-200". Press Save in the first.
- Right answer: A refusal, as other forms give when another tab has changed their entry. The board has changed, so A-200, A-201 and A-210 have to come off.
- What it did: Old part went blank, and the form said "It's in ." Save closed it with no message and changed nothing, so the three stay declared on the old board. Rename a part also closes without a word, after saying "0 models and 0 reports".

### For the owner to decide

I saw each of these. They follow the rules as written, or may be deliberate, but could hurt.

- **Should withdrawing one entry of a report number point out its others?** Enter IMM-301 again on A-100 with the finish "white", for "White". It saves with no question, though the finish doesn't affect Immunity. Withdraw either entry, and the annex still cites IMM-301 for four lamps. The two rows look alike in Reports.
- **Should a repeat be noticed after its model is renamed?** Rename the model A-100 to A-100X, and IMM-301 can be entered again for it with the same parts.
- **Should a failure on a part that no model has always be questioned?** One on "A200" with the supply "PS-81" saves with no question, and takes nothing off. On "A-200" with "N/A", "T.B.D." or "PS_18", it's asked about, and then takes nothing off.
- **Is the advice right when a rename is refused?** Mending that "PS-81" by a rename is refused, with "Choose another name, or use Replace a part". Neither makes the failure count. The report has to be edited.
- **Should a paste refuse a cell that runs over several rows?** Paste the supplies `PS-99`, `"` and `"`, as ditto marks, for A-100, A-101 and A-110, with tabs. The two marks are read as quotes. A-101's supply becomes "A-110", and A-110 stays declared on PS-12, with no question.

## 2027-01-08, a second review, of d05b631

The code is as it was for the review above, so its bugs and questions still stand. I looked elsewhere, in Chromium with real keys and clicks: the test's form, the words that explain a gap, real PDFs, Ctrl+Z and repeated Escape in a form, half-typed dates, Open from each screen, a killed browser, four locales and time zones, and a phone's width. On 120 generated families with second sources, a separate model of the rules agreed on the declared models, the missing builds, the annex's reports and parts, the retests' running totals and gaps, and the warnings of expiry. With 500 models and 300 reports, each screen took under 1.5 s, and a key in a form under 0.4 s.

Each case below starts from the example.

### Bugs, worst first

**1. A test's form drops a component that's typed but not picked, so lamps stay declared without evidence.**

- Input: On Tests, edit Immunity. Type "LED module" in "Components that affect it", and press Save, with or without Tab first. The field still shows the name.
- Right answer: The component is ticked, or Save says that it hasn't been. Ticking it takes off A-110, A-111 and A-210, which have no Immunity report with their LED module. The fields for a part also offer a list, and they keep what's typed.
- What it did: The form closed with no message, and the box stayed clear. All seven are still declared, and the annex cites IMM-301 and IMM-302 for those three. A name that no component has, such as "LED board" followed by Enter, closes it in the same way.

**2. The printed annex cuts off long model names.**

- Input: Rename the model A-100 to "ARC_DESKLAMP_A100_3000K_WHITE_230V_EU_REV2". Give SAF-101 that as its "Model tested", and the number "GZES2401000123401_SAF_101_M1". Print the declaration to an A4 PDF.
- Right answer: The annex gives the whole name, as the signed sheet does. It's the record of which report stands for which model.
- What it did: "Cited for" runs off the right of the sheet. In all five of the model's rows, the name ends at "_EU", and "_REV2" is lost. So models that differ only in their endings would print alike. It takes long names with no space or hyphen. Names of 35 characters were cut too, with such report numbers and a test named "Störaussendungsmessung".

**3. The reasoning says that a good report is overturned, by a failure on other parts.**

- Input: On Coverage, choose A-220's Eye safety, and open "2 other reports for this test".
- Right answer: EYE-401 and EYE-402 don't cover A-220 only because their parts differ. They passed with the diffuser "Opal", and EYE-403 failed with "Clear". Reports says that a failure overturns an earlier pass "on the same parts".
- What it did: It says of each that "it is overturned by the failure in EYE-403". Yet Reports has both as Current, and the annex rests all seven lamps on them. The declaration is right, but the page tells its signer that its evidence is void.

### For the owner to decide

I saw each of these. They follow the rules as written, or may be deliberate, but could hurt.

- **Should a tick ask before it lets a model escape a failure, as a rename does?** Add a failure of Immunity on A-200, issued today, with the housing typed as "Steel 304". Nothing is asked, since Housing doesn't affect Immunity, and A-200, A-201 and A-210 come off. Then tick Housing for Immunity, as "If in doubt, tick it" invites. The three are declared again on IMM-302, with only a green "Now supported".
- **Should a paste name the models that it would add?** Paste "Model,Power supply" and "A100,PS-15". It adds a thirteenth model with no question, and A-100 stays declared on its old supply. That's the slip that a heading "PSU" is now asked about.
- **Is a lone dash a part or a blank?** Spreadsheets often have one for "none". README.md's list of blanks makes it a part, and so it is for a pass, but for a failure it's a blank. Give A-110 the diffuser "-", and a pass of Eye safety with it, issued on 2026-06-01. A-110 is left out as "Failed", on A-220's failure with "Clear", and Retests says "This build failed". With "None" it's declared.
- **Should a failed cell stay "Failed" until a pass on its parts follows?** README.md promises that only where there are several builds. Add a pass of Eye safety on A-220, issued today, with the diffuser "TBD". The cell becomes "Part not recorded", and the list of those left out no longer mentions the failure, apart from "issued after" its date.
- **Should New promise that "Undo brings it back until you close or reload the page"?** With work of your own open in two tabs, choose Empty family in one, and add a component in the other. Neither tab's Undo can then bring the family back. README.md gives this limit, but the question doesn't.
