// Which form is open. Any screen can open any of them.
import ../rules/family { Component, ComponentId, Details, Model, Test }
import ../rules/report_draft { ReportDraft }
import ./details_form { DetailsForm }
import ./rename_form { RenameForm }
import ./replacement_form { ReplacementForm }
import ./paste_form { PasteForm }
import ./report_form { ReportForm }
import ./component_form { ComponentForm }
import ./model_form { ModelForm }
import ./test_form { TestForm }

pub type Subject =
  | component(Component)
  | model(model: Model, focused: ComponentId?)
  | required_test(Test)
  | replacement(ComponentId)
  | rename(ComponentId)
  | pasted_models
  | report(ReportDraft)
  | details(Details)

var subject: Subject? = none

pub fn open(take chosen: Subject) { @subject = chosen }
pub fn close() { @subject = none }

pub view OpenEditor() {
  current = @subject else return

  match current {
    :component(component) => <ComponentForm key={component.id} start={component}/>
    :model(model, focused) => <ModelForm key={model.id} start={model} focused={focused}/>
    :required_test(test) => <TestForm key={test.id} start={test}/>
    :replacement(component) => <ReplacementForm key={component} start={component}/>
    :rename(component) => <RenameForm key={component} start={component}/>
    :pasted_models => <PasteForm/>
    :report(report) => <ReportForm key={report.id} start={report}/>
    :details(details) => <DetailsForm key="details" start={details}/>
  }
}
