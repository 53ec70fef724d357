// What it means for a machine in a line to have the catalog's figures, and for the line to keep the
// catalog's limit. Only claims use this, and it shares no helper with the code that builds a line.
import ./catalog { Article, Catalog, Connector, Model }
import ./line { Item, Machine }

spec fn is_article(machine: Machine, article: Article, product: Str) -> Bool {
  machine.id == article.id
    and machine.name == article.name
    and machine.price == article.price_eur
    and article.capacity_per_hour.get(product) == machine.capacity
    and machine.utilities == article.utilities
}

pub spec fn is_model(machine: Machine, model: Model, product: Str) -> Bool {
  machine.role == :station(model.station)
    and is_article(machine, model.article.value, product)
    and machine.rejects == model.reject_percent
    and machine.inlet == model.inlet
    and machine.outlet == model.outlet
}

// A connector can be set to any heights that are within its reach.
pub spec fn is_connector(machine: Machine, connector: Connector, product: Str) -> Bool {
  rise_mm = machine.outlet.height_mm - machine.inlet.height_mm
  machine.role == :connector(connector.kind)
    and is_article(machine, connector.article.value, product)
    and machine.rejects == 0
    and machine.inlet.transfer == connector.inlet_transfer
    and machine.outlet.transfer == connector.outlet_transfer
    and -connector.max_drop_mm <= rise_mm <= connector.max_rise_mm
}

pub spec fn is_among_models(item: Item, models: [Model], product: Str) -> Bool {
  any model in models {
    is_model(item.machine, model, product) and item.count <= model.max_side_by_side
  }
}

pub spec fn is_among_connectors(machine: Machine, connectors: [Connector], product: Str) -> Bool {
  any connector in connectors { is_connector(machine, connector, product) }
}

pub spec fn are_listed(items: [Item], catalog: Catalog, product: Str) -> Bool {
  every item in items {
    is_among_models(item, catalog.models, product)
      or is_among_connectors(item.machine, catalog.connectors, product)
  }
}

// No stretch of the line that has only connectors is longer than the catalog allows.
pub spec fn keeps_row_limit(items: [Item], catalog: Catalog) -> Bool {
  most = catalog.max_connectors_in_a_row else return true
  every first in 0..items.size {
    every last in first..items.size {
      if (every at in first..=last { items[at].machine.role is :connector(_) }) {
        last - first + 1 <= most
      }
    }
  }
}
