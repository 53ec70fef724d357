// What it means for a machine in a line to have the catalog's figures, and for the line to keep the
// catalog's limit. Only claims use this, and it shares no helper with the code that builds a line.
import ./catalog { Article, Catalog, Connector, Junction, Model }
import ./line { Item, Machine }

spec fn is_article(machine: Machine, article: Article, product: Str) -> Bool {
  machine.id == article.id
    and machine.name == article.name
    and machine.price == article.price_eur
    and article.capacity_per_hour.get(product) == machine.capacity
    and machine.utilities == article.utilities
}

pub spec fn is_model(machine: Machine, model: Model, product: Str) -> Bool {
  machine.role == :station(model.station)
    and is_article(machine, model.article.value, product)
    and machine.rejects == model.reject_percent
    and machine.inlet == model.inlet
    and machine.outlet == model.outlet
}

// A connector can be set to any heights that are within its reach.
pub spec fn is_connector(machine: Machine, connector: Connector, product: Str) -> Bool {
  rise_mm = machine.outlet.height_mm - machine.inlet.height_mm
  machine.role == :connector(connector.kind)
    and is_article(machine, connector.article.value, product)
    and machine.rejects == 0
    and machine.inlet.transfer == connector.inlet_transfer
    and machine.outlet.transfer == connector.outlet_transfer
    and -connector.max_drop_mm <= rise_mm <= connector.max_rise_mm
}

// A junction stands alone, and has one branch on one side and no more than it allows on the other.
spec fn is_junction(item: Item, junction: Junction, product: Str) -> Bool {
  (trunk, branches) = match junction.kind {
    :splitter => (item.inlet_branches(), item.outlet_branches())
    :merger => (item.outlet_branches(), item.inlet_branches())
  }

  machine = item.machine
  machine.role is :junction(kind, _)
    and kind == junction.kind
    and is_article(machine, junction.article.value, product)
    and machine.rejects == 0
    and machine.inlet == junction.inlet
    and machine.outlet == junction.outlet
    and item.count == 1
    and trunk == 1
    and 2 <= branches <= junction.max_branches
}

pub spec fn is_among_junctions(item: Item, junctions: [Junction], product: Str) -> Bool {
  any junction in junctions { is_junction(item, junction, product) }
}

pub spec fn is_among_models(item: Item, models: [Model], product: Str) -> Bool {
  any model in models {
    is_model(item.machine, model, product) and item.count <= model.max_side_by_side
  }
}

pub spec fn is_among_connectors(machine: Machine, connectors: [Connector], product: Str) -> Bool {
  any connector in connectors { is_connector(machine, connector, product) }
}

// Every item but a junction has one machine on each branch, from its inlet to its outlet.
pub spec fn is_listed(item: Item, catalog: Catalog, product: Str) -> Bool {
  is_one_per_branch = item.inlet_branches() == item.count and item.outlet_branches() == item.count
  match item.machine.role {
    :station(_) => is_one_per_branch and is_among_models(item, catalog.models, product)
    :connector(_) =>
      is_one_per_branch and is_among_connectors(item.machine, catalog.connectors, product)
    :junction(_, _) => is_among_junctions(item, catalog.junctions, product)
  }
}

pub spec fn are_listed(items: [Item], catalog: Catalog, product: Str) -> Bool {
  every item in items { is_listed(item, catalog, product) }
}

// No stretch of the line that has only connectors is longer than the catalog allows.
pub spec fn keeps_row_limit(items: [Item], catalog: Catalog) -> Bool {
  most = catalog.max_connectors_in_a_row else return true
  every first in 0..items.size {
    every last in first..items.size {
      if (every at in first..=last { items[at].machine.role is :connector(_) }) {
        last - first + 1 <= most
      }
    }
  }
}
