# Conformity Declaration

A web page that checks whether test reports really cover every model in a product family, given what has changed since each test. It proposes the retests that would close the gaps, and drafts a declaration for the models that are already supported.

It has no server. Your work stays in the browser, and **Save to file** makes a copy to keep or share. It's written in Stet, whose pages are experimental, and has been tried only in Chromium.

## Using it

The page opens on an invented family of twelve desk lamps. **New** starts your own.

1. **Models.** Name the components and enter each model's parts, with any second sources, or paste them from a spreadsheet. **Replace a part** shows what a new power supply, or a second one, would cost before you commit to it. **Rename a part** is for one that has only a new name.
2. **Tests.** List the required tests, and tick the components that affect each.
3. **Reports.** Enter each result, with the parts that the sample had when it was tested.
4. **Coverage.** See every model against every test. Choose a cell to see which links hold and which are broken.
5. **Retests.** See what to send to the lab, what each result would gain, and which reports the declared models need renewed within 90 days.
6. **Declaration.** Print the draft and its annex of evidence. Beside it are the models left out, with what each lacks.

**As of** judges the family on another day. The last 200 edits can be undone, until the page is reloaded or another tab makes a change. A form won't save over an entry that another tab has changed or removed since it was opened, or replace or rename a part that has gone. Escape or a reload asks before it discards what's in a form, and Cancel doesn't.

If the work saved in the browser can't be read, the page shows the example and a warning, which offers that work as a file, exactly as stored. An edit replaces it, and so does New or Open.

The page reasons from what you enter. It doesn't know which tests the law requires, which components really affect them, or what wording your market asks for.

## Limits

Each of these can leave a lamp wrongly declared, so check for them before you sign.

- **Withdrawing a report withdraws just that entry.** Another with its number goes on counting, and isn't pointed out. It may differ only in a part that doesn't affect the test, or be a repeat from older saved work.
- **A repeat isn't noticed under another model name,** as after a model is renamed.
- **A failure on a mistyped part takes nothing off,** as with "PS-81", "PS_18" or "N/A" for "PS-18". It's asked about only if "Model tested" names a model.
- **Ticking a component can bring failed lamps back,** with no question, if the failure's report names that part differently.
- **A paste adds a model for a mistyped name,** such as "A100", with no question. A-100 stays declared on its old parts.
- **A paste reads ditto marks (") as quotes.** The rows between two of them become one cell, and their models keep their old parts.
- **A lone dash is a part for a pass,** so don't use it for one that nobody knows yet.

## The rules

- A report covers another model only when every component relevant to that test is identical.
- A model is declared only if every combination of parts that it may be built with has a current, passing report for every required test. Passes on each part separately aren't enough.
- Giving a model a second source never adds a model to the declaration.
- A rename takes no model off the declaration and adds none, on any day, and never lets an overturned pass count again.
- A rename changes nothing in a model or a report but that part's name.
- Save either makes the change that its form shows, or stays open and says why.
- Models left out are listed with the exact evidence they lack.
- Saved work from before second sources still opens, with the same answers.

These settle what the brief leaves open.

- **A report describes the sample as it was tested.** A model that has changed since loses even its own report. A report keeps its sample's name when a model is renamed, so it covers what it did, but "Changed since" goes blank.
- **A report number may be entered again for one test and one sample** only if each two of its entries have a component whose part is known in both, and isn't identical. The component needn't affect the test. The removal of a component is refused if it would leave two entries alike. Work that has such entries doesn't open in an older page.
- **Report numbers that look the same are one number,** whatever their case, their kind of space or dash, or any invisible characters, and so are the names in "Model tested". Older saved work that has such a repeat still opens and can be edited, and either entry can be withdrawn or removed. Each counts until it is.
- **The page never supplies a report's result or issue date.** A new report starts with neither. Until both are given, it previews no change, and Save says which is missing.
- **The parts that a report's form fills in follow "Model tested",** whether the name is picked or typed, in capitals or not, and go blank if no model has that name. A part that you typed, and every part of a saved report, stays until you change it or press "Use the parts that … has now".
- **Saving a report asks first** when "Model tested" names a model, and a part that affects the test is entered in both and is identical to none of the model's. "Changed since" names the same components, and the question gives each with the parts of both. A saved report is asked about only if its test, model or parts were edited. Accepting saves it as entered.
- **A paste that would add components names them and asks first,** unless the family has none yet.
- **Declining a question** saves nothing, and leaves the form as it was. If another tab changes what the question was about, it's asked afresh.
- **The standard that the form fills in follows "Required test".** One that you typed or saved stays.
- **Current** means already issued, not past its last valid day, not withdrawn, and to a standard that's identical to the test's, edition and all.
- **A failure overturns any pass of the same day or earlier,** for each model whose relevant parts aren't known to differ from the failed sample's. Case, spaces, dashes and invisible characters aren't enough to tell them apart, so a failure on "ps 18" counts against "PS-18", and one on "1-10" against "110". It counts whatever its edition or expiry, and even if the As of date is before it, until it's withdrawn.
- **The reasoning calls a pass overturned** only if a failure counts against the pass's own parts, as well as the build that's being explained.
- **Parts, or standards, are identical** if they differ only in their kind of space or dash, the length of a run of spaces, the spaces around them, or invisible characters, which are those that Unicode calls default ignorable. That goes everywhere, whether they were typed, pasted or opened from a file. For a pass, case and a missing space or dash still count. Lists to choose from name each part once, with plain spaces and hyphens.
- **A blank matches nothing,** not even another blank. Nothing but spaces and invisible characters is a blank. A form refuses such a standard, though saved work that has one still opens.
- **A part that nobody knows yet is a blank** in every rule, wherever it came from, and stays in its field as typed. That means one that's only question marks, spaced out or not, or just "TBD", "TBC", "TBA" or "unknown" in any case. **This list is the limit.** All else is a part, such as "None", "N/A", "T.B.D." or "PS-18?".
- **Names that look the same are one name,** whatever their case, their kind of space or dash, or any invisible characters. A paste updates the entry that has the name, and a form refuses a second. Saved work that already has two which differ in more than case still opens, and their forms won't save until one is renamed or removed.
- **A test with no component ticked covers nothing,** and with no required tests, nothing is declared.
- **A component that's ticked for any test can't be removed.** The refusal names the tests to untick first.
- **Every test is required of every model.** Models that need different tests belong in different families.
- **Expiry is announced for declared models only.**
- **A model that's removed isn't announced** as leaving the declaration.
- **The number of samples to send to the lab may not be the least.**
- **Everything printed fits the width of an upright A4 sheet.** A long name is broken over lines, and given whole.
- **The signed sheet lists only the declared models.** The annex starts a new sheet, and may name a left-out model, but only as a report's sample. The list of those left out is printed only on request, and starts a sheet of its own.

### Second sources

- **A model may have several parts for a component,** each in its own field. Empty fields are dropped, and identical parts are kept once, as is a second "TBD". Text is never split, so "PS-12 or PS-15" is one part. A report's sample has one part for each component.
- **A model's builds for a test** are all the combinations of its parts for the components that affect that test. The rules above judge each build, and the model is covered only when all are. A second source of "TBD" makes a build that nothing covers.
- **The limit is 32 builds** for one model in one test. An edit or a file that would pass it is refused, naming both.
- **A cell with several builds counts those that are covered.** It's marked as failed if a build whose parts are known has a failure, and no pass on those parts has followed it. The list of those left out gives just the missing builds. "Covers" marks a model "in part" if the report covers only some of its builds.
- **There's one retest for each test and distinct missing build** whose parts are known. A gap is one model in one test, and counts as closed only if all its builds would be covered. Expiry is announced if it would uncover any build.
- **A form that's begun from a retest or a build starts with that build's parts.** Otherwise it offers a model's several parts, and fills in none. Naming another model drops the build's choice. "Use the parts that … has now" keeps a part that's one of the model's.
- **Replace a part** changes just the old part. With "Keep the old part too", it adds the new one to each model that has the old.
- **In a paste, a component's heading may repeat,** and its cells together replace the model's parts. If that would drop any of a component's several parts, even a "TBD", it names the model and those parts, and asks first.
- **The annex cites one report for each build,** with the parts that tell a model's builds apart.
- **Work that this page saves doesn't open in a page from before second sources,** which would overlook them.

### Renaming a part

- **A rename reaches every identical spelling of the part,** under that component alone, in every model and every report, whatever its result or status. It's one edit, so one Undo takes it back.
- **A new name that's blank, or "TBD" or the like, is refused.**
- **A rename that would take a model off the declaration is refused,** on whatever day that would be, and not just the As of date. That happens when the new name lets a failure count against a part that it didn't, as renaming the example's "Clear" to "opal" would.
- **A rename to a name that another part of the component has is refused,** whether that's in a model or a report, since the page can't know that the two are one. A slip is mended in that model's or report's own form.
- **A rename is refused if a failure would stop counting** against the parts of any model, or of any pass of its test. That goes even if no model has those parts now, and whatever the pass's date or status. A failure on "ps 18" counts against "PS-18", but isn't renamed with it. The refusal names the failure.

## What's proved, and what's only tested

[policy.stet](site/src/rules/policy.stet) and [rename_policy.stet](site/src/rules/rename_policy.stet) state the rules, apart from the code that follows them. These are proved for every family and every day.

**Evidence and the draft**

- A model's builds for a test are all the combinations of its relevant parts. No build whose parts are known comes twice.
- A report is evidence for a build exactly when it passed that test, is current, has every relevant part identical, and hasn't been overturned by a failure. A blank part or standard matches nothing.
- The draft declares exactly the models that have such evidence for every build in every required test, if any is required, and leaves out all the others.
- Whichever of its parts a declared model is built with, the draft cites a sound report for that lamp in each test. A sound report is a current pass on identical, known parts, which no failure has overturned. This is proved separately, as an auditor would check it, in case the rules above have a slip.
- Each model that's left out is listed with exactly the tests, and the builds, that it has no evidence for.
- Where a gap is explained, a pass is held to be overturned only by a failure of the same day or later that counts against the pass's own parts. That such a pass is indeed called so is only tested.
- A report's "Covers" list has exactly the models that have a build which it's evidence for. Those "in part" are exactly the ones that also have a build which it isn't.

**The annex**

- Each build of each declared model is cited exactly once for each required test, with a report that's on file and is evidence for it. Which parts are printed beside it is only tested.
- No report is cited for any other model, or for none, or has two rows.

**Retests**

- Each missing build has a proposed retest with the same relevant parts, once the test's components and the build's parts have been entered.
- Each retest is of a required test, on a model that may have those parts. No retest is of a build that's already covered, and no two are for the same test and build.
- "Stands for" lists exactly the models that may be built with the retest's parts. Any report that becomes evidence for those parts is evidence for that build in all of them.
- The day that a new pass has to follow is that of the last failure which counts against the build.

**Edits**

- No edit changes a report, with five exceptions. Saving a report changes or adds that one alone. Removing a report takes that one alone. Removing a test takes just its reports. Removing a component takes just that part from each. A rename changes just that part's name. New, Open, Undo and Redo replace the whole family, and aren't edits in this sense.
- A report is saved only with a result and an issue date, and says just what its form gave. That each new form starts with neither is only tested.
- A new report raises a question exactly when it names a model, and has a relevant part that's none of that model's. A component that's blank in either is passed over. The same goes for an edited report, but which edits count is only tested.
- A paste raises a question exactly when it adds a component to a family that has any, or drops one of a model's several parts for a component.
- Saving or removing a model or a test changes no other model or test. A tick changes that tick alone, and removing a component takes just its parts.
- **Replace a part** changes that part in exactly the models that have it, and leaves their other parts. With "Keep the old part too", it adds the new one to just those models. That it's refused once no model has the old part is only tested.
- No other edit changes a test, and no other but a paste or a rename changes a model.
- A component is removed only if no test has it ticked, and removing one never adds a model to the declaration, on any day.
- A second source never adds a model to the declaration, on any day, so long as the model keeps each part that it had. That it keeps them is proved for "Keep the old part too", and only tested for the model's form.
- No edit or file that's accepted gives a model more than 32 builds for a test.
- No edit leaves a report number twice for one test and sample, however the two are spelled, unless some part is known in both entries and differs, or those two entries were a repeat already. Entries that such a part tells apart are never called a repeat. A file may have a repeat only if its spellings differ in more than case and the spaces around them, as older saved work may.
- The preview names exactly the models that an edit takes off the declaration or adds to it, on the As of date. It doesn't name a model that the edit removes.
- When you change "Model tested" in a report's form, the parts that you typed or saved stay. Each other part becomes the named model's, or blank if no model has that name. The form never picks among a model's several parts.
- No edit or file that's accepted gives two models exactly the same name, or two models, tests or reports one id. The proofs of the annex, the preview and "no two retests" rely on this. That the built-in example has no such pair is only tested.

**Renaming a part**

- A rename gives the new name to each identical spelling of the part, under that component, in every model and report. All else in them stays letter for letter, and so do the tests. The new name is never a blank, "TBD" or the like.
- A rename takes no model off the declaration, on any day. This is checked on every call, and the check is proved to refuse exactly the renames that would.
- A rename adds no model to the declaration, on any day. A pass that a failure had overturned is evidence for no lamp afterward, whether or not any model has its parts.
- A rename is refused if another part of the component has the new name, or if a failure would stop counting against the parts of a model, or of a pass of its test. The check for these is proved to refuse no other rename. That the refusal names the failure is only tested.
- The form's two counts are of the models and the reports that have the part.

**Where the proofs stop.** They're about the functions in site/src/rules, and about calls that return. They don't show that a screen passes those functions the right family and day, or draws their answers. The claims and the code share [spelling.stet](site/src/rules/spelling.stet), which says which parts and standards are identical or blank, which parts may be the same, and which names and report numbers are one.

These are only tested:

- That the retests' running totals and their count of gaps come true, which is tried on generated families. The number of different samples is kept low by a rule of thumb, and may not be the least.
- Which spellings of a part, a standard, a name or a report number are taken to be the same, or to be blank, and that no edit adds a name which looks like another.
- That the newest of several good reports is the one cited, and the order of the annex's rows.
- The words that explain a gap, which cells are marked as failed, the choice of the nearest report, the reports' statuses and the warnings of expiry.
- That a fair edit or file is accepted, such as a rename to a name that's like no other, that a form saves identical parts once, what a paste does to the models, what an edit does to the components and the details, and the other refusals.
- The words of a question, and that nothing is saved until it's accepted.
- That Save makes the change that its form shows, which is tried on each text field of each form but the paste's.
- Reading spreadsheets and files, including those from before second sources or with an older repeat, saving, edits in two tabs, Undo, which day is today, the forms, and all that the page draws.
- What's printed, for the example in Chromium. [paper.tests](site/src/views/paper.tests) reads the page under its print styles, and measures it at A4's width with every text made long, and [sheets.mjs](test/sheets.mjs) counts the sheets of a real PDF. How it looks has only been checked by hand.

Indexes, sums and a few facts, such as that each report's test exists, are checked as the page runs.

## Working on it

    stet run --watch       # serves the page, and shows each change
    stet test --scripts    # needs Node 22.15 or later, and Chromium
    stet prove
    stet release --scripts # writes the site to site/dist

In site/src, rules/ has the plain functions and their claims, workspace.stet has the state, and views/ has the screens and forms.

The page uses Stet's look, data tables, dialogs, toasts, tabs, menus, tooltips, shortcuts, comboboxes, uploads, icons and undo. It leaves these parts:

- extra/data_table for the annex, which is part of a printed document and has nothing to sort or filter. Its grid is left too, since that edits a row type's fixed fields, and here the engineer names the columns.
- MultiSelect for a model's parts, since each has a field of its own, in which it can be corrected. A test's components have tick boxes in its place, since it shows a name that's typed but not picked, which Save would drop.
- extra/diff_view, since parts are compared whole, and a near match counts for nothing.
- extra/panes, since the reasoning has to move under the matrix on a narrow screen.
- extra/sortable, since order makes no difference to what's covered. Models and tests are declared in the order that they were entered.
