// The samples are kept out of the real record.
import ../shift
import ../spreadsheet
import ../truck { Truck, real_ones }

pub proof fn clearing_the_samples_changes_no_record(trucks: [Truck]) {
  require trucks.any(truck => not truck.is_sample)
  claim shift.scored(real_ones(trucks)) == shift.scored(trucks)
  claim spreadsheet.listed(real_ones(trucks)) == spreadsheet.listed(trucks)
}
