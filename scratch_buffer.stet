// A scratch buffer for tests, which knows which of its cells hold meaningful values.

pub module

import ./faults
import ./reports
import ./views
import ./watched

pub type Watched<T: Copy + Owned> = watched.Watched<T>
pub type Held<T: Copy + Owned> = watched.Held<T>

pub type View = views.View
pub type BadView = views.BadView

pub type Access = faults.Access
pub type Action = faults.Action
pub type Call = faults.Call
pub type CellRecord = faults.CellRecord
pub type Fault = faults.Fault
pub type Origin = faults.Origin
pub type Problem = faults.Problem
pub type Region = faults.Region
pub type Stamp = faults.Stamp

pub type Fate = reports.Fate
pub type Report = reports.Report
pub type UnreadWrite = reports.UnreadWrite
