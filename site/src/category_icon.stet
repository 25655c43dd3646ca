import icons { Icon }
import ../../share/purchase { Category }

pub view CategoryIcon(category: Category) {
  <span class="category-icon">
    <Icon
      name={match category {
        :groceries => icons.shopping_basket
        :eating_out => icons.utensils
        :housing => icons.house
        :bills => icons.plug
        :home => icons.lamp
        :transport => icons.bus
        :health => icons.heart_pulse
        :children => icons.baby
        :pets => icons.paw_print
        :fun => icons.ticket
        :travel => icons.plane
        :clothes => icons.shirt
        :gifts => icons.gift
        :other => icons.shapes
      }}
    />
  </span>
}
