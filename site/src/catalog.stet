// The machine types that can be rented. Every name and price is made up.
import ./workload { Amount, Resource, ZoneCount }

pub type Usd = Decimal(2)

pub table Family | label: Str {
  compute        | "Compute"
  general        | "General"
  memory         | "Memory"
}

pub table Chip | label: Str {
  x86          | "x86"
  arm          | "Arm"
}

pub type Vcpus = Int where 1 <= it <= 64
pub type Gib = Int where 1 <= it <= 1024
pub type Price = Usd where it >= 0

pub data MachineType {
  key name: Text,
  family: Family,
  chip: Chip,
  vcpus: Vcpus,
  gib: Gib,
  // It's sold in this many zones, counting from zone A.
  zones: ZoneCount,
  monthly_price: Price,
}

const whole: Amount = 1

// What one machine has, in hundredths.
pub fn MachineType.capacity(self, resource: Resource) -> Int {
  claim if resource == :cpu { result == whole.units * @vcpus }
  claim if resource == :memory { result == whole.units * @gib }

  match resource {
    :cpu => @vcpus * 100
    :memory => @gib * 100
  }
}

pub fn MachineType.price_per_vcpu(self) -> Usd {
  // It's right to the nearest cent.
  claim -@vcpus <= 2 * (result.units * @vcpus - @monthly_price.units) <= @vcpus

  @monthly_price.div(@vcpus, :half_up)
}

table Series | title: Str | family: Family | chip: Chip | gib_per_vcpu: Int | zones: ZoneCount
    | vcpu_price: Usd {
  wren      | "Wren"      | :compute | :arm | 1  | 3 | 15.50
  swift     | "Swift"     | :compute | :x86 | 2  | 4 | 23.00
  dodo      | "Dodo"      | :general | :x86 | 4  | 1 | 22.50
  tern      | "Tern"      | :general | :arm | 4  | 3 | 28.50
  heron     | "Heron"     | :general | :x86 | 4  | 4 | 32.00
  puffin    | "Puffin"    | :memory  | :arm | 6  | 2 | 31.50
  pelican   | "Pelican"   | :memory  | :x86 | 8  | 4 | 41.00
  albatross | "Albatross" | :memory  | :x86 | 16 | 3 | 63.50
}

const sizes: List<Vcpus> = [2, 4, 8, 16, 32, 64]

// Each machine pays this for its disk and its address, so big ones cost a little less per vCPU.
const base_price: Usd = 4.00

fn Series.of_size(self, vcpus: Vcpus) -> MachineType {
  MachineType {
    name: "{@title} {vcpus}",
    family: @family,
    chip: @chip,
    vcpus,
    gib: vcpus * @gib_per_vcpu,
    zones: @zones,
    monthly_price: base_price + @vcpu_price * vcpus,
  }
}

pub const machine_types: List<MachineType> =
  Series.all.flat_map(series => sizes.map(vcpus => series.of_size(vcpus)))

expect machine_types.size == 48
expect Set.of(machine_types.map(machine_type => machine_type.name)).size == 48

test "a type's memory and price follow from its series and its size" {
  heron = machine_types.first_where(it => it.name == "Heron 8") else panic("it's in the catalog")
  expect (heron.capacity(:cpu), heron.capacity(:memory)) == (800, 3200)
  expect heron.monthly_price == 260.00 and heron.price_per_vcpu() == 32.50
}
