// Workloads to start from.
import ./workload { Service, Workload }

pub table Example | title: Str {
  messaging       | "Messaging team"
  video           | "Video pipeline"
  blank           | "Start from nothing"
}

pub fn Example.workload(self) -> Workload {
  match self {
    :messaging => Workload(messaging_services)
    :video => Workload(video_services)
    :blank => Workload()
  }
}

const messaging_services: List<Service> = [
  Service { id: 0, name: "Gateway", cpu: 1, memory: 6, copies: 12, minimum: 8 },
  Service { id: 1, name: "Chat API", cpu: 1.5, memory: 3, copies: 6, minimum: 4 },
  Service { id: 2, name: "Presence", cpu: 0.5, memory: 12, copies: 9, minimum: 6 },
  Service { id: 3, name: "History", cpu: 2, memory: 14, copies: 3, minimum: 2, is_spread: true },
  Service {
    id: 4,
    name: "Queue",
    cpu: 1,
    memory: 8,
    copies: 3,
    minimum: 2,
    is_spread: true,
    avoids: [3],
  },
  Service { id: 5, name: "Search", cpu: 1.5, memory: 13, copies: 4, minimum: 2 },
  Service { id: 6, name: "Push", cpu: 0.5, memory: 1.5, copies: 6, minimum: 3 },
  Service { id: 7, name: "Thumbnails", cpu: 1.5, memory: 2, copies: 3, minimum: 1, avoids: [3] },
]

const video_services: List<Service> = [
  Service { id: 0, name: "Uploads", cpu: 1, memory: 1.5, copies: 6, minimum: 4 },
  Service { id: 1, name: "Encoder", cpu: 3.5, memory: 3, copies: 18, minimum: 12 },
  Service { id: 2, name: "Captions", cpu: 2, memory: 4, copies: 6, minimum: 3 },
  Service {
    id: 3,
    name: "Library",
    cpu: 1,
    memory: 6,
    copies: 3,
    minimum: 2,
    is_spread: true,
    avoids: [1],
  },
  Service { id: 4, name: "Packager", cpu: 0.75, memory: 1, copies: 9, minimum: 6 },
]
