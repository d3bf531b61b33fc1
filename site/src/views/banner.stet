// The top of every screen, which says how much of the family can be declared.
import icons { Icon }
import ../workspace
import ./file_controls { FileControls }
import ./toolbar { Toolbar }

// A larger family is drawn as small dots, since its names wouldn't fit.
const most_named = 20

pub view Banner() {
  live models = workspace.family.models
  live declared = workspace.drafted.declared
  live product = workspace.family.details.product

  <header class="banner dark">
    <div class="page-width">
      <div class="top row">
        <span class="title"><Icon name={icons.badge_check}/>"Conformity Declaration"</span>
        <Toolbar/>
        <FileControls/>
      </div>
      <div class="verdict">
        <hgroup>
          <p>
            if @product.is_blank() { "New product family" } else { {@product} }
            if workspace.is_example { " · An invented example. Choose New to start your own." }
          </p>
          <h1>
            if @models.is_empty() {
              "Start with your models"
            } else {
              "{@declared.size} of {@models.size.with_noun("model", "models")} can be declared"
            }
          </h1>
        </hgroup>
        <ul class="lamps" class.many={@models.size > most_named} aria-label="Models at a glance">
          for model in @models {
            is_declared = @declared.any(it => it.model.id == model.id)
            <li class.lit={is_declared} data-tip={model.name}>
              <Icon
                name={if is_declared { icons.check } else { icons.minus }}
                role="img"
                aria-label={if is_declared { "Supported" } else { "Left out" }}
              />
              <span class.sr-only={@models.size > most_named}>{model.name}</span>
            </li>
          }
        </ul>
      </div>
    </div>
  </header>
}
