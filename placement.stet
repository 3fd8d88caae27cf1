// Places a graph of tasks on workers of different speeds.

pub module

import ./src/job as jobs

pub type Ticks = jobs.Ticks
pub type DataSize = jobs.DataSize
pub type Rate = jobs.Rate
pub type WorkerId = jobs.WorkerId
pub type TaskId = jobs.TaskId
pub type Worker = jobs.Worker
pub type Input = jobs.Input
pub type Task = jobs.Task
pub type Job = jobs.Job
pub type TaskError = jobs.TaskError
