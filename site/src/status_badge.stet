import ../../share/status { Status }

pub view StatusBadge(status: Status) { <span class="badge {status.tone}">{status.label}</span> }
