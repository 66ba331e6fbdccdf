// The picture and the words for each kind of tool.
import icons { Icon }
import ../../src/tools { ToolKind }

pub table kind_label(kind: ToolKind) -> Str {
  :saw     => "Cutting"
  :height  => "Working at height"
  :drill   => "Drilling"
  :nailer  => "Nailing"
  :masonry => "Masonry"
  :machine => "Machinery"
  :other   => "Other"
}

pub view ToolIcon(kind: ToolKind) {
  <span class="tool-icon">
    match kind {
      :saw => <Icon name={icons.cog}/>
      :height => <Icon name={icons.construction}/>
      :drill => <Icon name={icons.drill}/>
      :nailer => <Icon name={icons.hammer}/>
      :masonry => <Icon name={icons.brick_wall}/>
      :machine => <Icon name={icons.forklift}/>
      :other => <Icon name={icons.wrench}/>
    }
  </span>
}
