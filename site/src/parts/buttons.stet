// Buttons that several screens have.
import icons { Icon }

pub view AddButton(children: view(), ...button) {
  <button class="primary" ...><Icon name={icons.plus}/>children()</button>
}

pub view EditButton(subject: Str, ...button) {
  <button class="ghost icon small" aria-label="Edit {subject}" data-tip="Edit or delete" ...>
    <Icon name={icons.pencil}/>
  </button>
}
