// The fields for a volume and for an amount of money. They drop the separators between groups of
// digits as those are typed or pasted. There are two because a view's draft can't be generic.
import editing { Draft }
import ../../share/units { Francs, Liters }
import ./amounts { ungrouped }
import ./layout { Field }

pub view LitersField(label: Str, hint: Str, edit liters: Draft<Liters>) {
  <NumberField
    label={label}
    hint={hint}
    value={edit @liters}
    on.ungroup={editing.enter(edit @liters, value)}
  />
}

pub view FrancsField(label: Str, hint: Str, edit francs: Draft<Francs>, ...input) {
  <NumberField
    label={label}
    hint={hint}
    value={edit @francs}
    on.ungroup={editing.enter(edit @francs, value)}
    ...
  />
}

view NumberField(label: Str, hint: Str, on.ungroup: Text, ...input) {
  <Field
    label={label}
    hint={hint}
    inputmode="numeric"
    on.input={on.ungroup(ungrouped(value))}
    required
    ...
  />
}
