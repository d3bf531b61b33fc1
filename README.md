# Conformity Declaration

A web page that checks whether test reports really cover every model in a product family, given what has changed since each test. It proposes the retests that would close the gaps, and drafts a declaration for the models that are already supported.

It has no server. Your work stays in the browser, and **Save to file** makes a copy to keep or share. It's written in Stet, whose pages are experimental, and has been tried only in Chromium.

## Using it

The page opens on an invented family of twelve desk lamps. **New** starts your own.

1. **Models.** Name the components and enter each model's parts, or paste them from a spreadsheet. **Replace a part** shows what a new power supply would cost before you commit to it.
2. **Tests.** List the required tests, and tick the components that affect each.
3. **Reports.** Enter each result, with the parts that the sample had when it was tested.
4. **Coverage.** See every model against every test. Choose a cell to see which links hold and which are broken.
5. **Retests.** See what to send to the lab, what each result would gain, and what needs renewing within 90 days.
6. **Declaration.** Print the draft and its annex of evidence. Beside it are the models left out, with what each lacks.

**As of** judges the family on another day. The last 200 edits can be undone, until the page is reloaded or another tab makes a change.

The page reasons from what you enter. It doesn't know which tests the law requires, which components really affect them, or what wording your market asks for.

## The rules

- A report covers another model only when every component relevant to that test is identical.
- Each declared model has a current, passing report for every required test.
- Models left out are listed with the exact evidence they lack.

The brief leaves the following open, and the page takes the cautious side of each.

- **A report describes the sample as it was tested.** A model that has changed since loses even its own report.
- **Current** means already issued, not past its last valid day, not withdrawn, and to exactly the edition that the test names.
- **A failure overturns any pass of the same day or earlier,** for each model whose relevant parts aren't known to differ from the failed sample's. It counts whatever its edition or expiry, and even if the As of date is before it, until it's withdrawn.
- **Parts are compared letter for letter,** apart from the spaces typed around them. A blank matches nothing, not even another blank.
- **A test with no component ticked covers nothing,** and with no required tests, nothing is declared.
- **Every test is required of every model.** Models that need different tests belong in different families.

## What's proved, and what's only tested

[policy.stet](site/src/rules/policy.stet) states the rules, apart from the code that follows them. These are proved for every family and every day:

- A report is taken as evidence exactly when it passed that test, is current, has every relevant part identical, and hasn't been overturned.
- The draft declares exactly the models that have such evidence for every required test, if any is required, and leaves out all the others.
- No report that the draft cites is failed, withdrawn, expired, not yet issued, to another edition, or different in a relevant part. Nor has the same build failed that test since, in a report that still stands. This is stated a second time, without policy.stet.
- Each model that's left out is listed with exactly the tests that it has no evidence for.
- Each gap has a proposed retest on a sample with the same relevant parts, once the test's components and the model's parts have been entered. No retest is on a model that's already covered in that test.
- Editing, pasting or removing models, or replacing a part, never changes a report.

These are only tested:

- That no retest can be dropped from the list, and that the running totals come true. Both are tried on generated families. The number of different samples is kept low by a rule of thumb, and may not be the least.
- The words that explain a gap, the choice of the nearest report, the annex's grouping, the reports' statuses and the warnings of expiry.
- Reading spreadsheets and files, refusing mistakes, saving, Undo, and all that the page draws.

The printed layout has only been checked by hand.

## Working on it

    stet run --watch    # serves the page, and shows each change
    stet test           # needs Node 22.15 or later, and Chromium
    stet prove
    stet release        # writes the site to site/dist

In site/src, rules/ has the plain functions and their claims, workspace.stet has the state, and views/ has the screens and forms.

The page uses Stet's look, data tables, dialogs, toasts, tabs, menus, tooltips, shortcuts, comboboxes, uploads, icons and undo. It leaves these parts:

- extra/data_table for the annex, which is part of a printed document and has nothing to sort or filter. Its grid is left too, since that edits a row type's fixed fields, and here the engineer names the columns.
- extra/diff_view, since parts are compared whole, and a near match counts for nothing.
- extra/panes, since the reasoning has to move under the matrix on a narrow screen.
- extra/sortable, since order makes no difference to what's covered. Models and tests are declared in the order that they were entered.
