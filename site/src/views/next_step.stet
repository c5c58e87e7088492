// The link at the foot of a screen that leads on to the next.
import icons { Icon }
import ../steps { Step }

pub view NextStep(step: Step, children: view()) {
  <a class="button" href={step.address()}>children() <Icon name={icons.arrow_right}/></a>
}
