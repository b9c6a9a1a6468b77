import icons { Icon }
import ../../share/species { Kind }

pub view KindIcon(kind: Kind) {
  <span class="kind-icon kind-{kind.name}" role="img" aria-label={kind.label}>
    match kind {
      :flower => <Icon name={icons.flower_2}/>
      :tree => <Icon name={icons.tree_deciduous}/>
      :bird => <Icon name={icons.bird}/>
      :insect => <Icon name={icons.bug}/>
      :fungus => <Toadstool/>
      :animal => <Icon name={icons.paw_print}/>
    }
  </span>
}

// The icon set has no fungus.
view Toadstool() {
  <svg
    viewBox="0 0 24 24"
    fill="none"
    stroke="currentColor"
    stroke-width="2"
    stroke-linecap="round"
    stroke-linejoin="round"
  >
    <path d="M3 13a9 9 0 0 1 18 0zM10 13l-1 6a3 2 0 0 0 6 0l-1-6M9 9h.01M14.5 8.5h.01"/>
  </svg>
}
