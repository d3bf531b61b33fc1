# Conformity Declaration

This web page is for an engineer who has to sign one declaration of conformity for a family of products. You enter the models, the required tests and the reports on hand. The page checks whether those reports really cover every model, given what has changed since each test. It proposes the retests that would close the gaps, and drafts a declaration for the models that are already supported.

It has no server. Your work stays in the browser, and **Save to file** makes a copy to keep or share. It's written in Stet, whose pages are experimental, and has been tried only in Chromium.

## Starting it

You need Stet, and Node 22.15 or later. Run this in the project's folder, and then open http://127.0.0.1:8080.

    stet run --watch

The page and this file use a few words in a special way.

- A **component** is a place in the product, such as the power supply, and a **part** is what fills it, such as "PS-12". A component is **relevant** to a test if you've ticked it as affecting that test.
- A **sample** is the lamp that the lab tested. Its report records the model's name, and the one part that it had for each component.
- A **second source** is another part that the factory may fit to a model, in place of the first.
- A **build** is one combination of a model's parts for a test's relevant components. A model with two supplies and two control boards has four builds for a test that both affect.

## An example: a new power supply

The page first opens on an invented family of desk lamps, and says "7 of 12 models can be declared". If you've changed that, choose **New** and then **Desk lamp example**.

1. On **Models**, press **Replace a part**. The form starts on the power supply "PS-12". Type "PS-15" as the new part. The form warns "This takes off the declaration: A-100, A-101, A-110, A-111". Press **Save**, and only 3 of the 12 can be declared.
2. On **Coverage**, A-100's first three cells now say "Power supply changed". Choose one to see which parts still match the sample's, and which doesn't.
3. **Retests** says "11 retests would close 26 gaps". Three of them are on A-100, and each stands for all four lamps.
4. Suppose that those three pass. Press **Record result** beside "Electrical safety on A-100". Give it the number "N1", the result "Passed" and today's date, and press **Save**. Do the same for Radio emissions as "N2", and for Immunity as "N3". Now 7 of the 12 can be declared again.
5. On **Declaration**, press **Print or save as PDF**. The draft names the seven lamps, and its annex cites N1, N2 and N3 for the four with the new supply. The five that are left out are listed on the screen, with what each lacks.

For your own products, choose **New** and then **Empty family**, and work through the tabs from left to right. On **Models**, name the components and enter each model's parts, or paste them from a spreadsheet. On **Tests**, list the required tests and tick the components that affect each. On **Reports**, enter each result with its sample's parts. **As of** judges the family on another day.

## Limits

The page reasons from what you enter. It doesn't know which tests the law requires, which components really affect them, or what wording your market asks for.

Each of these can leave a lamp wrongly declared, so **check for them before you sign.**

- **Withdrawing a report withdraws just that entry.** Another with its number goes on counting, and isn't pointed out. It may differ only in a part that doesn't affect the test, or be the same result, entered twice in older saved work.
- **A report that's entered twice isn't noticed under another model name,** as after a model is renamed.
- **A failure on a mistyped part takes nothing off,** as with "PS-81", "PS_18" or "N/A" for "PS-18". It's asked about only if "Model tested" names a model.
- **Ticking a component can bring failed lamps back,** with no question, if the failure's report names that part differently.
- **A paste adds a model for a mistyped name,** such as "A100", with no question. A-100 stays declared on its old parts.
- **A paste reads ditto marks (") as quotes.** The rows between two of them become one cell, and their models keep their old parts.
- **A lone dash is a part for a pass,** so don't use it for one that nobody knows yet.

## What's proved, and what's only tested

These are proved for every family and every day.

- **The draft declares exactly the models that have evidence** for every build in every required test. Evidence is a current pass on identical, known parts, which no failure has overturned. That each declared lamp has it is proved a second time, as an auditor would check it, in case the first statement has a slip.
- **Each other model is listed with exactly the tests and builds that it lacks.** A pass is called overturned only by a failure that counts against its own parts.
- **The annex cites each build of each declared model once in each test,** with a report that's on file and is evidence for it. It cites nothing else, and gives no report two rows. A report's "Covers" list is exact too, "in part" and all.
- **Each missing build that can be tested has one retest,** and there are no others. A retest "stands for" exactly the models that may have its parts, and gives the day of the last failure that a pass has to follow.
- **An edit changes just the reports, models and tests that it's about,** apart from what a paste does to the models. A component is removed only if no test has it ticked. The preview names exactly the models that an edit takes off the declaration or adds.
- **Removing a component, adding a second source or renaming a part never adds a model** to the declaration. For a second source, the model has to keep the parts that it had, which is proved for "Keep the old part too" and only tested for its form.
- **A rename never lets an overturned pass count again.** That it takes no model off is checked on every call. That check, and those for another part's name and a failure that would stop counting, are proved to refuse exactly the renames that the rules below describe. The form's two counts are proved too.
- **No edit enters one result twice,** however its number and sample are spelled, and a file has such a pair only where the rules below allow older work to. Entries that a known part tells apart are never taken for one.
- **No edit or file that's accepted gives a model more than 32 builds for a test,** gives two models exactly the same name, or gives two models, tests or reports one id.
- **A report is saved only with a result and a date,** and says just what its form gave. The parts that the form fills in, and when a new report or a paste asks first, are as the rules below say.

The proofs are about the functions in site/src/rules, and about calls that return. They don't show that a screen passes those functions the right family and day, or draws their answers. These are only tested:

- Which spellings are the same or blank. The proofs and the code share [spelling.stet](site/src/rules/spelling.stet), which decides that.
- That a sound edit or file is accepted, and the refusals that aren't named above, such as that of a name which looks like another.
- What a paste does to the models, what an edit does to the components and the details, and which edits of a saved report raise a question.
- The retests' running totals and their count of gaps, the warnings of expiry, the reports' statuses and which cells are marked as failed.
- Which of several good reports is cited, the order of the annex's rows, and the parts that are printed beside them.
- The words of each gap, question and refusal, the choice of the nearest report, and that an overturned pass is called so.
- The forms, and all that the page draws. That Save makes the change that's shown is tried on each text field of each form but the paste's.
- Reading spreadsheets and files, saving, edits in two tabs, Undo, and which day is today.
- That the built-in example has no two names or ids alike, which the proofs of the annex, the preview and the retests rely on.
- What's printed, for the example in Chromium. How it looks has only been checked by hand.

Indexes, sums and a few facts, such as that each report's test exists, are checked as the page runs.

## The rules

### Those that must always hold

- A report covers another model only when every component relevant to that test is identical.
- A model is declared only if each of its builds has a current, passing report for every required test. Passes on each part separately aren't enough.
- Models left out are listed with the exact evidence they lack.
- Giving a model a second source never adds a model to the declaration.
- A rename changes nothing in a model or a report but that part's name. It takes no model off the declaration and adds none, on any day, and never lets an overturned pass count again.
- Save either makes the change that its form shows, or stays open and says why.
- Saved work from before second sources still opens, with the same answers.

### Spellings and blanks

**Two texts are the same** if they differ only in their kind of space or dash, the length of a run of spaces, the spaces around them, or invisible characters, which are those that Unicode calls default ignorable. That goes whether they were typed, pasted or opened from a file. Some comparisons overlook more:

| Comparing | Also overlooks | For example |
|-|-|-|
| Parts or standards, to see if they're *identical* | Nothing | A pass on "ps-18" or "PS18" doesn't cover "PS-18". |
| Names, report numbers or "Model tested" | Case | "a-100" is the model A-100. |
| A failed sample's part with another | Case, and missing spaces or dashes | A failure on "ps 18" counts against "PS-18", and one on "1-10" against "110". |

**A blank matches nothing,** not even another blank. Nothing but spaces and invisible characters is a blank. So is a part that nobody knows yet, though it stays in its field as typed. That means one that's only question marks, spaced out or not, or just "TBD", "TBC", "TBA" or "unknown" in any case. All else is a part, such as "None", "N/A", "T.B.D." or "PS-18?".

Lists to choose from name each part once, with plain spaces and hyphens.

### Evidence

- **Every test is required of every model.** Models that need different tests belong in different families. A test with no component ticked covers nothing, and with no required tests, nothing is declared.
- **A report describes the sample as it was tested,** so a model that has changed since loses even its own report. A report keeps its sample's name when a model is renamed. It covers what it did, but "Changed since" goes blank.
- **Current** means already issued, not past its last valid day, not withdrawn, and to a standard that's identical to the test's, edition and all.
- **A failure overturns any pass of the same day or earlier,** for each build whose relevant parts aren't known to differ from the failed sample's. It counts whatever its edition or expiry, and even if the As of date is before it, until it's withdrawn. The reasoning calls a pass overturned only if the failure counts against the pass's own parts too.
- **A cell with several builds counts those that are covered.** It's marked as failed if a build whose parts are known has a failure, and no pass on those parts has followed it. The list of those left out gives just the missing builds. "Covers" marks a model "in part" if the report covers only some of its builds.

### Models, components and tests

- **A form refuses a second component, model or test of the same name,** and a standard that's empty or invisible.
- **Each second source has its own field.** Empty fields are dropped, and identical parts are kept once, as is a second "TBD". Text is never split, so "PS-12 or PS-15" is one part. A second source of "TBD" makes a build that nothing covers.
- **The limit is 32 builds** for one model in one test. An edit or a file that would pass it is refused, naming both.
- **Replace a part** changes just the old part, in each model that has it. With "Keep the old part too", it adds the new one as a second source. Its form shows the cost in retests first.
- **A paste updates the entries whose names it has.** A component's heading may come several times, and its cells together replace the model's parts.
- **A paste asks first** if it would add components, unless the family has none yet, or drop any of a component's several parts, even a "TBD". It names the components, or the model and its parts.
- **Removing a component is refused** while any test has it ticked, and the refusal names those tests. Removing it takes its parts from every model and report, and removing a test takes its reports.

### Reports

- **The page never supplies a result or an issue date.** Until both are given, it previews no change, and Save says which is missing.
- **A repeat is refused.** That's a second entry of one number, test and sample, unless some component's part is known in both and isn't identical. The component needn't affect the test, and can't be removed if that would leave a repeat.
- **What the form fills in follows your choices.** The standard follows "Required test". The parts follow "Model tested", whether that's picked or typed, and go blank if no model has that name. What you typed or saved stays until you change it, or for a part, until you press "Use the parts that … has now".
- **The form offers a model's several parts, and fills in none,** unless it was begun from a retest or a build. Then it starts with that build's parts, until you name another model. "Use the parts that … has now" keeps a part that's one of the model's.
- **Saving asks first** when "Model tested" names a model, and a relevant part is entered in both and is identical to none of the model's. "Changed since" names the same components, and the question gives each with the parts of both. A saved report is asked about only if its test, model or parts were edited. Accepting saves it as entered.

### Renaming a part

**Rename a part** is for one that has only a new name. It reaches every identical spelling under that component, in every model and every report, whatever its result or status. One Undo takes it back. It's refused in four cases.

- **The new name is a blank.**
- **Another part of the component has that name,** in a model or a report, since the page can't know that the two are one. A slip is mended in that model's or report's own form.
- **A failure would stop counting** against the parts of any model, or of any pass of its test, whatever that pass's date or status, and even if no model has its parts now. A failure on "ps 18" counts against "PS-18", but isn't renamed with it. The refusal names the failure.
- **A failure would take a model off** on any day, as it would if the example's "Clear" became "opal".

### Retests and printing

- **There's one retest for each test and distinct missing build** whose parts are known. The number of samples to send to the lab may not be the least.
- **A gap is one model in one test,** and counts as closed only if all its builds would be covered.
- **An expiry is announced** within 90 days, if it would uncover any build of a declared model.
- **The signed sheet lists only the declared models.** The list of those left out is printed only on request, and starts a sheet of its own.
- **The annex starts a new sheet, and cites the newest good report for each build,** with the parts that tell a model's builds apart. It names a left-out model only as a report's sample.
- **Everything printed fits the width of an upright A4 sheet.** A long name is broken over lines, and given whole.

### Editing and saved work

- **A form previews the models that it would take off or add,** on the As of date. A model that's removed isn't announced.
- **Declining a question saves nothing,** and leaves the form as it was. If another tab changes what the question was about, it's asked afresh.
- **A form won't save over an entry that another tab has changed or removed** since it was opened, or replace or rename a part that has gone.
- **Escape or a reload asks before it discards what's in a form,** and Cancel doesn't.
- **The last 200 edits can be undone,** until the page is reloaded or another tab makes a change.
- **Saved work is held to looser rules than a new edit,** so that what an older page saved still opens and can be edited. It may have an invisible standard. It may have two names that are the same, or a repeat, if their spellings differ in more than case and the spaces around them. The forms of two such names won't save until one is renamed or removed. Each entry of such a repeat counts until it's withdrawn or removed.
- **If the work in the browser can't be read,** the page shows the example and a warning, which offers that work as a file, exactly as stored. An edit replaces it, and so does New or Open.
- **Work that this page saves doesn't open in a page from before second sources,** which would overlook them. Work that has a number twice for one test and sample doesn't open in a page from before that was allowed.

## Working on it

    stet test --scripts    # needs Chromium too
    stet prove
    stet release --scripts # writes the site to site/dist

In site/src, rules/ has the plain functions and their claims, workspace.stet has the state, and views/ has the screens and forms. A file's tests are beside it. They share rules/fixtures.tests and views/helpers.tests, and [readme_example.tests](site/src/views/readme_example.tests) follows the example above.

Every edit goes through [changes.stet](site/src/rules/changes.stet), and [validity.stet](site/src/rules/validity.stet) says what an edit and saved work each have to pass. [policy.stet](site/src/rules/policy.stet), [change_policy.stet](site/src/rules/change_policy.stet), [rename_policy.stet](site/src/rules/rename_policy.stet) and the auditor's claims in [declaration.stet](site/src/rules/declaration.stet) state the rules for the proofs. They may look like copies of the code or of each other, but keep them apart, so that one slip can't change both.

The page uses Stet's look, data tables, dialogs, toasts, tabs, menus, tooltips, shortcuts, comboboxes, uploads, icons and undo. It leaves these parts:

- extra/data_table for the annex, which is part of a printed document and has nothing to sort or filter. Its grid is left too, since that edits a row type's fixed fields, and here the engineer names the columns.
- MultiSelect for a model's parts, since each has a field of its own, in which it can be corrected. A test's components have tick boxes in its place, since it shows a name that's typed but not picked, which Save would drop.
- extra/diff_view, since parts are compared whole, and a near match counts for nothing.
- extra/panes, since the reasoning has to move under the matrix on a narrow screen.
- extra/sortable, since order makes no difference to what's covered. Models and tests are declared in the order that they were entered.
