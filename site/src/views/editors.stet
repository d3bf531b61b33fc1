// Which form is open. Any screen can open any of them.
import ../rules/family { Test }
import ./test_form { TestForm }

pub type Subject = | required_test(Test)

var subject: Subject? = none

pub fn open(take chosen: Subject) { @subject = chosen }
pub fn close() { @subject = none }

pub view OpenEditor() {
  current = @subject else return

  match current {
    :required_test(test) => <TestForm key={test.id} start={test}/>
  }
}
